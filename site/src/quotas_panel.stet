// A survey's quotas, and how full each is.
import calls
import fields
import extra/data_table
import widgets/dialog
import ../../share/quota_terms { Quota, describe_group }
import ../../src/fieldwork { Fill, Progress }
import ../../src/quotas
import ../../src/surveys { Design }
import ./fill_bar { FillBar, FillLegend }
import ./layout { RowButtons }
import ./quota_dialogs { EditQuotaDialog, NewQuotaDialog, SplitDialog }

data QuotaRow { id: Text, name: Text, group: Text, completed: Int, held: Int, open: Int, cap: Int }

QuotaRow is fields.Fields

pub view QuotasPanel(survey: Design, progress: Progress) {
  var is_adding = false
  var is_splitting = false

  if survey.status is not :draft { <Totals progress={progress}/> }
  <section class="stack">
    <header class="row">
      <hgroup>
        <h2>"Quotas"</h2>
        <p>"A respondent needs a place in every quota that they match. Quotas may overlap."</p>
      </hgroup>
      if survey.status is :draft {
        <div class="row end">
          if survey.questions.any(question => question.kind is :screening) {
            <button class="ghost" on.click={@is_splitting = true}>"Split by a question"</button>
          }
          <button on.click={@is_adding = true}>"Add a quota"</button>
        </div>
      }
    </header>
    if survey.quotas.is_empty() {
      <p class="empty">"There are no quotas, so everyone gets a place."</p>
    } else {
      <QuotaTable survey={survey} fills={progress.fills}/>
      if survey.status is not :draft { <FillLegend/> }
    }
  </section>
  if @is_splitting {
    <SplitDialog survey={survey} on.close={@is_splitting = false}/>
  }
  if @is_adding {
    <NewQuotaDialog survey={survey} on.close={@is_adding = false}/>
  }
}

view Totals(progress: Progress) {
  <dl class="stats">
    <div><dt>"Finished"</dt><dd>{progress.finished.with_commas()}</dd></div>
    <div><dt>"Answering now"</dt><dd>{progress.answering.with_commas()}</dd></div>
    <div><dt>"Ran out of time"</dt><dd>{progress.timed_out.with_commas()}</dd></div>
    <div><dt>"Turned away"</dt><dd>{progress.turned_away.with_commas()}</dd></div>
    <div><dt>"Screened out"</dt><dd>{progress.screened_out.with_commas()}</dd></div>
  </dl>
}

view QuotaTable(survey: Design, fills: [Fill]) {
  live rows = fills.map(fill => QuotaRow {
    id: fill.quota.id,
    name: fill.quota.name,
    group: describe_group(survey.questions, fill.quota.choice_ids),
    completed: fill.completed,
    held: fill.held,
    open: fill.open,
    cap: fill.quota.cap,
  })

  live columns = columns_for(is_draft: survey.status is :draft)
  live table = data_table.table(@rows, row => row.id, @columns, is_paged: false)
  var editing_id: Text? = none

  <data_table.Table table={@table} label="Places in each quota">
    view cell(row, field) {
      quota = survey.quotas.first_where(it => it.id == row.id) else return
      match field {
        "name" => <QuotaName row={row}/>
        "fill" => <FillBar completed={row.completed} held={row.held} cap={row.cap}/>
        "actions" => <QuotaButtons
          survey={survey}
          quota={quota}
          on.change={@editing_id = quota.id}
        />
        else => "{@table.cell_text(row, field)}"
      }
    }
  </data_table.Table>
  if survey.quotas.first_where(it => it.id == @editing_id) is some(quota) {
    <EditQuotaDialog survey={survey} quota={quota} key={quota.id} on.close={@editing_id = none}/>
  }
}

fn columns_for(is_draft: Bool) -> List<data_table.Column> {
  [
    data_table.column("name", "Quota", cell_class: "wraps"),
    data_table.column("group", "Who counts", cell_class: "wraps"),
    data_table.column(
      "fill",
      "Places",
      sortable: false,
      hidden: is_draft,
      width: 220,
      has_data: false,
    ),
    data_table.column("completed", "Completed", hidden: is_draft, width: 124, numeric: true),
    data_table.column("held", "Held", hidden: is_draft, width: 96, numeric: true),
    data_table.column("open", "Open", hidden: is_draft, width: 96, numeric: true),
    data_table.column("cap", "Cap", width: 96, numeric: true),
    data_table.actions_column("Actions", width: if is_draft { 96 } else { 56 }),
  ]
}

view QuotaName(row: QuotaRow) {
  <strong>{row.name}</strong>
  if row.cap > 0 and row.open == 0 {
    " "
    if row.held > 0 {
      <span class="badge warning">"Full for now"</span>
    } else {
      <span class="badge success">"Full"</span>
    }
  }
}

view QuotaButtons(survey: Design, quota: Quota, on.change) {
  live decision = calls.deciding_on(quota)

  <RowButtons
    name={quota.name}
    may_delete={survey.status is :draft}
    on.change={on.change()}
    on.delete={
      if await dialog.confirm("Delete “{quota.name}”?", accept: "Delete", is_destructive: true) {
        await Server.quotas.remove(survey.id, @decision.seen)
      }
    }
  />
}
