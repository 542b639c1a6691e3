// The routes by which hosts withdraw a passage, and put it back.
import error
import json { Json }
import server/http { Created, Reply, Request, Response, SignedIn }
import server/verbs { Verbs }
import ./access
import ./inputs { Name }
import ./passages { Time }
import ./refusals
import ./reserve
import ./state { Withdrawal, database }

const max_withdrawals = 2000

pub fn add_routes(edit router: http.Router<Text>) {
  router.read("GET /calls/:call/withdrawals", list)
  router.write("POST /calls/:call/withdrawals", withdraw)
  router.write("DELETE /calls/:call/withdrawals/:withdrawal", lift)
}

data WithdrawalReply is Json { id: Text, room: Text, from_ms: Int, to_ms: Int, person: Text? }
data Withdrawals is Json { withdrawals: List<WithdrawalReply> }

fn describe(id: Str, withdrawal: Withdrawal) -> WithdrawalReply {
  Withdrawal { passage, person } = withdrawal
  WithdrawalReply { id, room: passage.room, from_ms: passage.from, to_ms: passage.to, person }
}

fn list(caller: SignedIn<Text>, request: Request, call: Str) -> Withdrawals {
  database.read(request, state => {
    host = access.host(state, call, caller.id)
    rows = state.withdrawals.all().under(host.call).to_list()
    Withdrawals { withdrawals: rows.map((((_, id), withdrawal)) => describe(id, withdrawal)) }
  })
}

data NewWithdrawal is Json { room: Name, from_ms: Time, to_ms: Time, person: Name? = none }

fn withdraw(caller: SignedIn<Text>, request: Request, call: Str, new: NewWithdrawal) -> Response {
  withdrawal = Withdrawal {
    passage: inputs.passage(new.room, new.from_ms, new.to_ms),
    person: new.person,
  }

  budget = reserve.measure()
  database.write(request, caller, (state, tx) => {
    host = access.host(state, call, tx.user_id)

    // A misspelled name would withdraw nothing, and leave the host thinking that it had.
    if withdrawal.person is some(person) { _ = access.participant(state, host.call, person) }
    refusals.check_room(state, host.call, new.room)
    if state.withdrawals.count_under(host.call) >= max_withdrawals {
      fail error.conflict("the call has too many withdrawals", code: "too_many")
    }

    refusals.check_times(state, host.call, withdrawal.passage)
    budget.spend_on_ending(edit state, edit tx)
    id = tx.new_id()
    state.withdrawals.insert((host.call, id), withdrawal)
    Created(describe(id, withdrawal)).respond()
  })
}

fn lift(caller: SignedIn<Text>, request: Request, call: Str, withdrawal: Str) -> Response {
  database.write(request, caller, (state, tx) => {
    host = access.host(state, call, tx.user_id)
    if not state.withdrawals.has((host.call, withdrawal)) { fail error.not_found() }
    state.withdrawals.remove((host.call, withdrawal))
    http.empty(204)
  })
}
