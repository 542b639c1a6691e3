// The rules that every change to the stored data has to pass. Each is checked as a change is saved,
// and each that uses `keeps_rule` is also proved for every route and job.
part of state

// The sweep has no caller, so the rules let any change remove a row whose call is gone.
fn State.is_swept<Row>(self, call: Str, row: Row?) -> Bool { row is none and not @calls.has(call) }

pub State is saved_state.Stored {
  fn check_caller(self, user: saved_state.AppUser, now: Moment) {
    hash = user.key_hash else return
    if @token_holder(hash, now) is none { fail error.new(401, code: "token_ended") }
  }

  fn rules(before: State, after: State, edit tx: Tx) {
    // A new table won't compile until it's listed here.
    State { tokens, calls, participants, events, agenda, grants, withdrawals, links, removals: _ } =
      after

    is_media = tx.role == media_role
    calls_by_media = calls.all_changes(before.calls, (_, _, _) => is_media)
    kept_calls_by_media = tx.keeps_rule("only the media system changes calls", calls_by_media)
    proved require kept_calls_by_media

    tokens_by_media = tokens.all_changes(before.tokens, (_, _, token) => is_media or token is none)
    kept_tokens_by_media = tx.keeps_rule("only the media system issues tokens", tokens_by_media)
    proved require kept_tokens_by_media

    roles_by_media = participants.all_changes(before.participants, ((call, _), _, role) => {
      is_media or after.is_swept(call, role)
    })

    kept_roles_by_media =
      tx.keeps_rule("only the media system says who takes part and who hosts", roles_by_media)
    proved require kept_roles_by_media

    events_by_media = events.all_changes(before.events, (_, _, event) => is_media or event is none)
    kept_events_by_media = tx.keeps_rule("only the media system reports events", events_by_media)
    proved require kept_events_by_media

    history_is_fixed = events.all_changes(before.events, ((call, _), old_event, event) => {
      old_event is none or after.is_swept(call, event)
    })

    kept_history_is_fixed = tx.keeps_rule("an event is never rewritten", history_is_fixed)
    proved require kept_history_is_fixed

    agenda_by_hosts = agenda.all_changes(before.agenda, ((call, _), _, item) => {
      before.is_host(call, tx.user_id) or after.is_swept(call, item)
    })

    kept_agenda_by_hosts = tx.keeps_rule("only a host changes the agenda", agenda_by_hosts)
    proved require kept_agenda_by_hosts

    grants_by_hosts = grants.all_changes(before.grants, ((call, _, _), _, row) => {
      grant = row else return true
      grant.host == tx.user_id and before.is_host(call, tx.user_id)
    })

    kept_grants_by_hosts =
      tx.keeps_rule("only a host grants, and in their own name", grants_by_hosts)
    proved require kept_grants_by_hosts

    withdrawals_by_hosts = withdrawals.all_changes(before.withdrawals, ((call, _), _, row) => {
      before.is_host(call, tx.user_id) or after.is_swept(call, row)
    })

    kept_withdrawals_by_hosts =
      tx.keeps_rule("only a host withdraws a passage or puts it back", withdrawals_by_hosts)
    proved require kept_withdrawals_by_hosts

    links_by_makers = links.all_changes(
      before.links,
      ((_, maker, _), _, link) => link is none or maker == tx.user_id,
    )

    kept_links_by_makers = tx.keeps_rule("nobody makes a link in another's name", links_by_makers)
    proved require kept_links_by_makers
  }
}
