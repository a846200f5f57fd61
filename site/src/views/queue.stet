// The first screen, where the trainee picks a customer.
import ../rehearsals
import ../rules/customers { Customer }
import ../rules/marks/scheme { full_marks }
import ../words/replies { current_mood }
import ../words/scripts { script_of }
import ./portrait { Portrait, looks_of }
import ./shift_list { ShiftList }

pub view Queue() {
  <main>
    <header class="welcome">
      <div>
        <p class="caption">"Returns Desk Rehearsal"</p>
        <h1>"Nine broken kettles." <br/> <em>"Not one receipt."</em></h1>
      </div>
      <ol class="steps bare">
        <li>
          <b>"Find out what's going on. "</b>
          "Each customer has a reason for hurrying that she hasn't mentioned."
        </li>
        <li>
          <b>"Promise only what policy allows. "</b>
          "Look for the cheapest remedy that suits her. Sometimes there's only a kind no."
        </li>
        <li>
          <b>"Read your debrief. "</b>
          "The same turns always bring the same replies, so go back and try another way."
        </li>
      </ol>
    </header>
    <ShiftList/>
    <ul class="queue bare" aria-label="Customers">
      for customer in Customer.all { <Ticket customer={customer}/> }
    </ul>
  </main>
}

view Ticket(customer: Customer) {
  script = script_of(customer)
  talk = rehearsals.conversation_with(customer)

  <li class="ticket panel">
    <Portrait looks={looks_of(customer)} mood={current_mood(talk)}/>
    <span class="place">"No. {Int(customer) + 1}"</span>
    <div class="about">
      <h2><a href="/desk/{customer.name}">{script.name}</a></h2>
      if talk.turns_taken() > 0 and not talk.is_over() {
        <span class="badge warning">"Still waiting"</span>
      } else if rehearsals.progress_with(customer).best_marks is some(best) {
        <span class="badge" class.success={best == full_marks}>"Best: {best}/{full_marks}"</span>
      } else if Int(customer) == 0 {
        <span class="badge primary">"Start here"</span>
      }
      <p class="muted">{script.first_impression}</p>
    </div>
  </li>
}
