// The trainer's view of the activity. It has counts, and nothing that anyone wrote.
import json { Json }
import server/http { Request, SignedIn }
import server/verbs { Verbs }
import ./access
import ./activity { Mood }
import ./people
import ./roster { CircleNumber }
import ./state { database }

pub fn add_routes(edit router: http.Router<Text>) { router.read("GET /activity", show) }

data CircleRow { number: CircleNumber, mood: Mood }

data ClientRow {
  id: Text,
  name: Text,
  posts: Int,
  answered: Int,
  unanswered: Int,
  is_overlooked: Bool,
}

data AnswerRow is Json { from: Text, to: Text, posts_answered: Int, is_bonded: Bool }

data Report is Json {
  since: Moment,
  circles: List<CircleRow>,
  clients: List<ClientRow>,
  answers: List<AnswerRow>,
}

fn show(caller: SignedIn<Text>, request: Request) -> Report {
  now = Clock.now()
  database.read(request, state => {
    practice = access.trainer(state, caller.id).practice
    roster = state.roster(practice)
    measured = activity.measure(state, roster, roster.active, now)
    Report {
      since: now - activity.window,
      circles: roster.circles().map(number => {
        CircleRow { number, mood: measured.mood(roster, number, now) }
      }),
      clients: people.all_named(state, roster.active.keys()).map(person => {
        activity.Tally { posts, answered, unanswered } = measured.tally(person.id)
        is_overlooked = measured.is_overlooked(person.id)
        ClientRow { id: person.id, name: person.name, posts, answered, unanswered, is_overlooked }
      }),
      answers: measured.answers.map(((from, to), posts_answered) => {
        AnswerRow { from, to, posts_answered, is_bonded: measured.are_bonded(from, to) }
      }),
    }
  })
}
