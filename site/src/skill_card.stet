// One skill on a checklist: its two stamps, the gap between them, and what has to happen next.
import icons { Icon }
import locale
import time { Date }
import ../../share/progress { Progress, Remark }
import ./history_sheet { HistorySheet }
import ./parts { StatusBadge }
import ./wording

pub view SkillCard(progress: Progress, today: Date, children: view()) {
  var is_open = false

  <article class="card skill is-{progress.status.name}" aria-label={progress.skill.title}>
    <header>
      <h2>{progress.skill.title}</h2>
      <StatusBadge status={progress.status}/>
    </header>
    <div class="track">
      <Stamp pass={progress.first_pass} title="First pass"/>
      <div class="gap">
        <small>{wording.gap(progress.skill.gap_days)}</small>
        <div class="rail"><div style.width="{percent_waited(progress, today)}%"></div></div>
      </div>
      <Stamp pass={progress.second_pass} title="Second pass" opens={progress.second_showing_from}/>
    </div>
    <p class="next-step">{next_step(progress, today)}</p>
    if progress.status == :unstarted and latest(progress.history) is some(miss) {
      <p class="advice">"“{miss.note}”"</p>
    }
    <footer>
      children()
      <button
        class="link end"
        aria-label="Details of {progress.skill.title}"
        on.click={@is_open = true}
      >
        "Details"
      </button>
    </footer>
  </article>
  if @is_open {
    <HistorySheet progress={progress} on.close={@is_open = false}/>
  }
}

view Stamp(pass: Remark?, title: Str, opens: Date? = none) {
  <div class="stamp" class.given={pass is not none}>
    <div class="ring">
      if pass is not none { <Icon name={icons.check}/> }
    </div>
    <div class="signer">{pass?.observer else title}</div>
    if pass is some(given) {
      <small>{locale.date(given.day, :month_and_day)}</small>
    } else if opens is some(day) {
      <small>"from {locale.date(day, :month_and_day)}"</small>
    }
  </div>
}

fn percent_waited(progress: Progress, today: Date) -> Int {
  first = progress.first_pass else return 0
  (waited, gap_days) = (max(0, time.days_between(first.day, today)), progress.skill.gap_days)
  if waited >= gap_days { 100 } else { 100 * waited / gap_days }
}

fn next_step(progress: Progress, today: Date) -> Text {
  first = progress.first_pass else return first_step(progress.history)
  second = progress.second_pass else return second_step(progress, today)
  apart = time.days_between(first.day, second.day)
  if apart == 0 { return "Seen by two people, on the same day." }
  "Seen by two people, {wording.days(apart)} apart."
}

// An unstarted skill has no standing pass, so the latest observation that counts can only be a
// miss.
fn first_step(history: [Remark]) -> Text {
  match latest(history) {
    some(miss) =>
      "{miss.observer} recorded a miss on {locale.date(miss.day)}, so it takes two new passes."
    none => "A first showing counts on any day."
  }
}

fn second_step(progress: Progress, today: Date) -> Text {
  opens = progress.second_showing_from else return "The gap runs past the end of the calendar."
  (date, left) = (locale.date(opens), time.days_between(today, opens))
  wait = if left > 0 { "That's in {wording.days(left)}." } else { "The wait is over." }

  // Anyone's pass would confirm it, but only from a later date.
  if progress.anyone_from is some(day) and day > opens {
    later = locale.date(day)
    return match progress.ruled_out {
      some(name) => "A second showing counts from {date}, with someone other than {name}. {wait} It counts from {later}, with anyone."
      none => "A second showing counts from {date}, and from {later}, with anyone. {wait}"
    }
  }

  match progress.ruled_out {
    some(name) => "A second showing counts from {date}, with someone other than {name}. {wait}"
    none => "A second showing counts from {date}, with anyone. {wait}"
  }
}

fn latest(history: [Remark]) -> Remark? { history.first_where(it => not it.is_withdrawn) }
