// A person's own checklist.
import ../../src/checklist
import ./checklist_view { ChecklistView }
import ./layout { Shell }
import ./parts { Heading }

view ChecklistScreen() at "/checklist" in Shell {
  live mine = await Server.checklist.mine()

  <Heading
    title={@mine.course}
    lead="Your checklist. A skill counts once two different people have seen you do it well, on days far enough apart."
  />
  <ChecklistView checklist={@mine}/>
}
