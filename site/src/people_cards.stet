// Each person's reading and estimate, and whose silence matters most.
import avatar { Avatar }
import time { Date }
import ../../share/gigabytes { in_mb, rough }
import ../../src/board { Board, Person }
import ./copy_button { CopyButton }
import ./amounts { Bar, Estimated, Known, percent }
import ./words

pub view PeopleCard(board: Board) {
  scale = board.people.map(person => known_mb(person) + person.unseen.likely).max() else 0

  <section class="card stack everyone">
    <h2>"Everyone's use"</h2>
    <ul>
      for person in board.people {
        <PersonRow person={person} today={board.today} scale={scale}/>
      }
    </ul>
  </section>
}

fn known_mb(person: Person) -> Int { in_mb(person.reading?.total else 0) }

view PersonRow(person: Person, today: Date, scale: Int) {
  <li>
    <Avatar name={person.name}/>
    <div class="who">
      <strong>
        {person.name} if person.is_me { " (you)" }
      </strong>
      <small>{last_heard(person, today)}</small>
    </div>
    <div class="amount">
      if person.reading is some(reading) { <Known amount={reading.total}/> } else { "–" }
      <small>"reading"</small>
    </div>
    <div class="amount">
      if person.standing is :left and person.unseen.likely == 0 {
        "–"
      } else {
        <Estimated mb={person.unseen.likely}/>
      }
      <small>"probably since"</small>
    </div>
    <Bar known={known_mb(person)} estimated={person.unseen.likely} scale={scale}/>
  </li>
}

fn last_heard(person: Person, today: Date) -> Text {
  match (person.standing, person.reading) {
    (:invited, _) => "Hasn't joined yet"
    (:declined, _) => "Declined"
    (:left, _) => "Has left the plan"
    (:member, none) => "No reading this cycle"
    (:member, some(reading)) => "Read {words.ago(reading.day, today)}"
  }
}

pub view MostNeeded(board: Board) {
  <section class="card stack most-needed">
    <h2>"The reading that matters most"</h2>
    if board.most_needed is some(person) {
      <div class="named">
        <Avatar name={person.name}/>
        <div>
          <strong>
            if person.is_me { "Yours" } else { {person.name} }
          </strong>
          <small>{last_heard(person, board.today)}</small>
        </div>
      </div>
      <p>
        "A fresh reading would settle ±{rough(person.unseen.doubt)} GB of today's doubt, which is ±{rough(board.outlook.unseen.doubt)} GB in all."
      </p>
      <DoubtBars people={board.people} most={person}/>
      if not person.is_me {
        <CopyButton message="Hi {person.name}, could you check how much mobile data you've used? Your reading would help our forecast most. Enter it at">
          "Copy a reminder"
        </CopyButton>
      }
    } else if board.people.any(person => person.standing is :left and person.unseen.likely > 0) {
      <p class="empty">
        "Nobody's, for now. Someone who has left can't give one, so their estimate stands."
      </p>
    } else {
      <p class="empty">"Nobody's, for now. There's hardly any use that a reading hasn't shown."</p>
    }
    <details>
      <summary>"How is this worked out?"</summary>
      <p>
        "Each person is taken to have kept up their pace since their last reading, plus any heavy days. Until there are readings, the pace is last cycle's, or an even share of the allowance."
      </p>
      <p>"Doubt grows with a longer silence, a faster pace and fewer days of readings to go on."</p>
    </details>
  </section>
}

view DoubtBars(people: [Person], most: Person) {
  <ul class="doubts" aria-label="How much is in doubt for each person">
    for person in people if person.standing is not :left {
      <li class.most={person.id == most.id}>
        <span>{person.name}</span>
        <div><span style.width="{percent(person.unseen.doubt, most.unseen.doubt)}%"></span></div>
        <span class="number">"±{rough(person.unseen.doubt)} GB"</span>
      </li>
    }
  </ul>
}
