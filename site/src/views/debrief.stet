// The screen that goes over a finished conversation with one of the nine.
import router
import ../rehearsals
import ../rules/customers { Customer }
import ../words/scripts { script_of }
import ./portrait { looks_of }
import ./review { Review }

fn retry(customer: Customer, turn: Int) {
  rehearsals.rewind(customer, turn - 1)
  router.push("/desk/{customer.name}")
}

pub view Debrief(customer: Customer) {
  live talk = rehearsals.conversation_with(customer)

  if @talk.ending() is some(ending) {
    <Review
      talk={@talk}
      ending={ending}
      script={script_of(customer)}
      looks={looks_of(customer)}
      can_retry={true}
      on.retry={retry(customer, value)}
    >
      if Customer.all.get(Int(customer) + 1) is some(next) {
        <a class="button primary" href="/desk/{next.name}">"Next customer"</a>
      }
      <button on.click={retry(customer, 1)}>"Try again"</button>
      <a class="button ghost" href="/">"Back to the queue"</a>
    </Review>
  } else {
    <main class="stack">
      <h1>"No debrief yet"</h1>
      <a href="/desk/{customer.name}">"Finish serving {script_of(customer).name} first"</a>
    </main>
  }
}
