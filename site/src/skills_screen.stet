// The instructor's list of skills.
import ../../src/skills
import ./layout { Shell }

view SkillsScreen() at "/" in Shell {
  live listed = await Server.skills.list()

  <title>"Skills"</title>
  <h1>"Skills"</h1>
  if @listed.is_empty() { <p class="empty">"No skills yet"</p> }
  <ul class="list">
    for skill in @listed { <li>{skill.details.title}</li> }
  </ul>
}
