// A survey's quotas.
import calls
import fields
import extra/data_table
import widgets/dialog
import ../../share/quota_terms { Quota, describe_group }
import ../../src/quotas
import ../../src/surveys { Design }
import ./layout { RowButtons }
import ./quota_dialogs { EditQuotaDialog, NewQuotaDialog }

data QuotaRow { id: Text, name: Text, group: Text, cap: Int }

QuotaRow is fields.Fields

pub view QuotasPanel(survey: Design) {
  var is_adding = false

  <section class="stack">
    <header class="row">
      <hgroup>
        <h2>"Quotas"</h2>
        <p>"A respondent needs a place in every quota that they match. Quotas may overlap."</p>
      </hgroup>
      if survey.status is :draft {
        <button class="end" on.click={@is_adding = true}>"Add a quota"</button>
      }
    </header>
    if survey.quotas.is_empty() {
      <p class="empty">"There are no quotas, so everyone gets a place."</p>
    } else {
      <QuotaTable survey={survey}/>
    }
  </section>
  if @is_adding {
    <NewQuotaDialog survey={survey} on.close={@is_adding = false}/>
  }
}

view QuotaTable(survey: Design) {
  live rows = survey.quotas.map(quota => QuotaRow {
    id: quota.id,
    name: quota.name,
    group: describe_group(survey.questions, quota.choice_ids),
    cap: quota.cap,
  })

  live columns = [
    data_table.column("name", "Quota"),
    data_table.column("group", "Who counts"),
    data_table.column("cap", "Cap", numeric: true),
    data_table.actions_column("Actions", width: 96),
  ]
  live table = data_table.table(@rows, row => row.id, @columns, is_paged: false)

  <data_table.Table table={@table} label="Places in each quota">
    view cell(row, field) {
      if field == "actions" {
        quota = survey.quotas.first_where(it => it.id == row.id) else return
        <QuotaButtons survey={survey} quota={quota}/>
      } else {
        "{@table.cell_text(row, field)}"
      }
    }
  </data_table.Table>
}

view QuotaButtons(survey: Design, quota: Quota) {
  live decision = calls.deciding_on(quota)
  var is_editing = false

  <RowButtons
    name={quota.name}
    may_delete={survey.status is :draft}
    on.change={@is_editing = true}
    on.delete={
      if await dialog.confirm("Delete “{quota.name}”?", accept: "Delete", is_destructive: true) {
        await Server.quotas.remove(survey.id, @decision.seen)
      }
    }
  />
  if @is_editing {
    <EditQuotaDialog survey={survey} quota={quota} on.close={@is_editing = false}/>
  }
}
