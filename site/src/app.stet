import calls { CallError }
import widgets/dialog
import ./rules/customers { Customer }
import ./views/debrief { Debrief }
import ./views/desk { Desk }
import ./words/scripts { script }
import ./views/help { Help }
import ./views/queue { Queue }

view Layout(children: view()) {
  <header class="masthead">
    <a href="/">"Harrow & Finch"</a>
    <span class="caption wide-only">"Returns desk"</span>
    <Help/>
  </header>
  children()
  <dialog.ConfirmDialog/>
}

view Home() at "/" in Layout {
  <title>"Returns Desk Rehearsal"</title>
  <Queue/>
}

view DeskScreen(customer: Customer) at "/desk/{customer}" in Layout {
  <title>"{script(customer).name} at the returns desk"</title>
  <Desk customer={customer}/>
}

view DebriefScreen(customer: Customer) at "/debrief/{customer}" in Layout {
  <title>"Debrief: {script(customer).name}"</title>
  <Debrief customer={customer}/>
}

view NotFound(error: CallError) at else in Layout {
  <title>"Not found"</title>
  <main class="stack">
    <h1>{error.message}</h1>
    <a href="/">"Back to the queue"</a>
  </main>
}
