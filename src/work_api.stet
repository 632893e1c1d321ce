// The radios' routes. These ignore idempotency keys: each is safe to repeat as it is, and a stored
// reply could tell a radio to send after its time was up.

import json { Json }
import server/http { Request, Response }
import server/saved_state
import server/verbs { Verbs }
import ./access { Caller, RadioCaller }
import ./measurement { Report }
import ./mesh { ByteCount }
import ./scheduler
import ./state { State, database }
import ./work

pub fn add_routes(edit router: http.Router<Caller>) {
  router.write("POST /work", poll)
  router.write("POST /tests/:id/attempts/:attempt/accept", accept)
  router.write("POST /tests/:id/attempts/:attempt/report", report)
}

// Most polls have nothing to offer, so the search is a read, which holds up no other radio.
fn poll(radio: RadioCaller, request: Request) -> Response {
  claim scheduler.accept never called

  // A poll that's answered has ended its radio's silence, if it had one.
  claim if succeeds {
    scheduler.end_silence returned _ or any saved_state.Database<State>.state(_) returned state {
      state.silent.row(radio.name()) is none
    }
  }

  if database.state().silent.has(radio.name()) {
    database.change(radio.by, (state, tx) => scheduler.end_silence(edit state, edit tx))
  }

  (now, steady) = (Clock.now(), Clock.monotonic())
  id = database.read(request, state => scheduler.next_test(state, radio.name(), now, steady))
  if id is some(chosen) {
    database.change(radio.by, (state, tx) => scheduler.offer(edit state, tx, chosen))
  }

  work.tell(radio)
}

fn accept(radio: RadioCaller, id: Str, attempt: Int) -> Response {
  claim before scheduler.accept(_, _, test, named) { test == id and named == attempt }

  database.change(radio.by, (state, tx) => scheduler.accept(edit state, tx, id, attempt))
  work.tell(radio)
}

type TimeInAttempt = Int where 1 <= it <= 90_000  // milliseconds

data NewReport is Json { bytes: ByteCount, ms: TimeInAttempt }

fn report(radio: RadioCaller, id: Str, attempt: Int, new: NewReport) {
  claim before scheduler.report(_, _, test, named, saved) {
    test == id and named == attempt and saved.bytes == new.bytes and saved.ms == new.ms
  }

  database.change(radio.by, (state, tx) => {
    scheduler.report(edit state, edit tx, id, attempt, Report { bytes: new.bytes, ms: new.ms })
  })
}
