// Someone's own observations, which they can withdraw while they're an observer.
import icons
import locale
import extra/data_table { Column, DataTable }
import widgets/dialog
import ../../src/account
import ../../src/recorded { Recorded }
import ./layout { Shell }
import ./parts { Empty, Heading, NameWithEmail, VerdictBadge }
import ./wording { name_with_email }

view RecordedScreen() at "/recorded" in Shell {
  live mine = await Server.recorded.mine()
  live me = await Server.account.me()
  live columns = columns_for(@me.may_observe)
  live table = data_table.table(@mine, it => it.id, @columns)

  <Heading
    title="Recorded by you"
    lead={
      if @me.may_observe {
        "If one of these is wrong, withdraw it. Nobody else can."
      } else {
        "You're a learner now, and only assistants and instructors can withdraw an observation."
      }
    }
  />
  if @mine.is_empty() {
    <Empty icon={icons.notebook_pen} title="Nothing recorded yet">
      "Each pass and miss that you record is kept here."
    </Empty>
    return
  }
  <DataTable table={@table} label="Your observations">
    view cell(row, field) {
      match field {
        "learner" => <NameWithEmail name={row.learner} email={row.email}/>
        "day" => "{locale.date(row.day)}"
        "verdict" => <VerdictBadge verdict={row.verdict} is_withdrawn={row.is_withdrawn}/>
        "actions" => if not row.is_withdrawn { <WithdrawButton row={row}/> }
        else => "{@table.cell_text(row, field)}"
      }
    }
  </DataTable>
}

fn columns_for(may_withdraw: Bool) -> List<Column> {
  var columns: List<Column> = [
    data_table.column("learner", "Learner", cell_class: "wrap", also_shows: ["email"]),
    data_table.column("skill", "Skill", filter: true, cell_class: "wrap"),
    data_table.column("day", "Date"),
    data_table.column("verdict", "Verdict", filter: true),
    data_table.column("note", "Note", sortable: false, cell_class: "wrap"),
  ]
  if may_withdraw {
    columns.push(data_table.actions_column("Actions", width: 110))
  }

  columns
}

view WithdrawButton(row: Recorded) {
  <button
    class="ghost small"
    aria-label="Withdraw the {row.verdict.name} for {row.learner}: {row.skill}"
    aria-description={row.email}
    on.click={
      is_sure = await dialog.confirm(
        "Withdraw this {row.verdict.name}?",
        detail: "“{row.skill}” will be worked out for {name_with_email(row.learner, row.email)} without it, and they'll see it marked as withdrawn. This can't be undone.",
        accept: "Withdraw",
        is_destructive: true,
      )
      if is_sure { await Server.recorded.withdraw(row.id) }
    }
  >
    "Withdraw"
  </button>
}
