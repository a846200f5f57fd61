import calls { CallError }
import widgets/dialog
import ./rules/customers { Customer }
import ./rules/shift_code { read_code }
import ./rules/strangers { shift_size }
import ./views/debrief { Debrief }
import ./views/desk { Desk }
import ./views/help { Help }
import ./views/queue { Queue }
import ./views/save_notices { SaveNotices }
import ./views/shift_debrief { ShiftDebrief }
import ./views/shift_desk { BadCode, ShiftStage }
import ./words/scripts { script_of }

view Layout(children: view()) {
  <header class="masthead">
    <a href="/">"Harrow & Finch"</a>
    <span class="caption wide-only">"Returns desk"</span>
    <Help/>
  </header>
  <SaveNotices/>
  children()
  <dialog.ConfirmDialog/>
}

view Home() at "/" in Layout {
  <title>"Returns Desk Rehearsal"</title>
  <Queue/>
}

view DeskScreen(customer: Customer) at "/desk/{customer}" in Layout {
  <title>"{script_of(customer).name} at the returns desk"</title>
  <Desk customer={customer}/>
}

view DebriefScreen(customer: Customer) at "/debrief/{customer}" in Layout {
  <title>"Debrief: {script_of(customer).name}"</title>
  <Debrief customer={customer}/>
}

view ShiftScreen(typed: Text) at "/shift/{typed}" in Layout {
  if read_code(typed) is some(code) { <ShiftStage code={code}/> } else { <BadCode/> }
}

type CustomerNumber = Int where 1 <= it <= shift_size

view ShiftDebriefScreen(
  typed: Text,
  number: CustomerNumber,
) at "/shift/{typed}/debrief/{number}" in Layout {
  if read_code(typed) is some(code) {
    <ShiftDebrief code={code} place={number - 1}/>
  } else {
    <BadCode/>
  }
}

view EmptyCode() at "/shift" in Layout { <BadCode/> }

view NotFound(error: CallError) at else in Layout {
  <title>"Not found"</title>
  <main class="stack">
    <h1>{error.message}</h1>
    <a href="/">"Back to the queue"</a>
  </main>
}
