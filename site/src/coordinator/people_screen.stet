// Everyone who has an account, and how far each has got.
import icons { Icon }
import extra/data_table { DataTable, FilterOption, column }
import ../../../share/names { shown }
import ../../../share/stages { Stage }
import ../../../src/account
import ../../../src/roster
import ../layout { Shell }
import ./account_actions { AccountMenu, InviteDialog }

view PeopleScreen() at "/people" in Shell {
  live everyone = await Server.roster.list()
  live is_admin = await Server.account.is_admin()
  var is_inviting = false

  live stages = Stage.all.map(stage => FilterOption { value: stage.name, label: stage.label })
  live columns = [
    column("name", "Name", also_shows: ["email"]),
    column("age", "Age"),
    column("friend", "Friend"),
    column("stage", "Stage", options: @stages),
    column("role", "Role", filter: true),
    data_table.actions_column("Actions"),
  ]

  live table = data_table.table(@everyone, entry => entry.id, @columns, default_sort: "name")

  <title>"People"</title>
  <header>
    <hgroup>
      <h1>"People"</h1>
      <p>"Volunteers can join by themselves, or you can invite them."</p>
    </hgroup>
    <button class="primary" on.click={@is_inviting = true}>
      <Icon name={icons.user_plus}/>
      "Invite someone"
    </button>
  </header>
  <DataTable table={@table} label="People">
    view cell(entry, field) {
      match field {
        "name" => <div>{shown(entry.name)} <small class="under">{entry.email}</small></div>
        "friend" => if entry.friend is some(friend) { {shown(friend)} }
        "stage" => <span class="badge {entry.stage.tone}">{entry.stage.label}</span>
        "actions" => if entry.may_change { <AccountMenu entry={entry} is_admin={@is_admin}/> }
        else => "{@table.cell_text(entry, field)}"
      }
    }
  </DataTable>
  if @is_inviting {
    <InviteDialog is_admin={@is_admin} on.close={@is_inviting = false}/>
  }
}
