// The rules that every change to the stored data has to pass. Each is checked as a change is saved,
// and each that uses `keeps_rule` is also proved for every route and job. `rules` calls one
// function for each table, and a rule that spans two is with the table that depends on the other.
//
// A change that's too large is refused, and that must never keep someone's access from ending. So
// grants and links have quotas, and tokens are removed one at a time.
part of state

// An event with a higher number never has an earlier time.
pub spec fn State.times_never_go_back(self) -> Bool {
  every call: Text, first: Int, second: Int {
    if first < second
        and @events.row((call, first)) is some(earlier)
        and @events.row((call, second)) is some(later) {
      earlier.at <= later.at
    }
  }
}

// All of the events that count have arrived, and the call is known up to the last one's time.
pub spec fn State.is_known_so_far(self, call: Text, row: Call) -> Bool {
  (every sequence in 1..=row.known_events { @events.row((call, sequence)) is not none })
    and row.known_until
      == if row.known_events == 0 { 0 } else { @events.row((call, row.known_events))?.at else 0 }
}

// No token is of a generation that's still to come, or a revocation would bring it to life.
pub spec fn State.has_no_token_ahead(self) -> Bool {
  every hash: Text {
    if @tokens.row(hash) is some(token) { token.generation <= @generation_of(token.person) }
  }
}

// This is true of a new server, and the end of `rules` proves that every change keeps it so.
pub spec fn State.is_valid(self) -> Bool {
  @times_never_go_back() and @has_no_token_ahead() and every call: Text {
    if @calls.row(call) is some(row) { @is_known_so_far(call, row) }
  }
}

pub proof fn new_state_is_valid() { claim State {}.is_valid() }

// The sweep has no caller, so the rules let any change remove a row whose call is gone.
fn State.is_swept<Row>(self, call: Str, row: Row?) -> Bool { row is none and not @calls.has(call) }

// Whether a call may go from `was` to `now`: it counts more events only if they've all arrived, and
// its time moves only to that of the last of them.
fn State.may_advance(self, call: Str, was: Call?, now: Call) -> Bool {
  known = was?.known_events else 0
  if now.known_events == known { return now.known_until == (was?.known_until else 0) }
  known < now.known_events
    and @events.get((call, now.known_events))?.at == now.known_until
    and every index in known..now.known_events { @events.has((call, index + 1)) }
}

// Whether these two events are in order, if both have arrived.
fn State.is_in_order(self, call: Str, first: Int, second: Int) -> Bool {
  (@events.get((call, first)) else return true).at
    <= (@events.get((call, second)) else return true).at
}

// A session with no end reaches past what's known.
fn State.may_close_anything(self, call: Str, session: Session) -> Bool {
  to = session.to else return true
  history.may_be_recorded(self, call, Passage { room: session.room, from: session.from, to })
}

pub State is saved_state.Stored {
  fn check_caller(self, user: saved_state.AppUser, now: Moment) {
    hash = user.key_hash else return
    if @token_holder(hash, now) is none { fail error.new(401, code: "token_ended") }
  }

  fn rules(before: State, after: State, edit tx: Tx) {
    // A new table won't compile until it's listed here. The last three have no rules.
    State {
      tokens: _,
      generations: _,
      calls: _,
      participants: _,
      events: _,
      agenda: _,
      grants: _,
      withdrawals: _,
      sessions: _,
      links: _,
      removals: _,
      set_aside: _,
      spent: _,
    } = after

    token_rules(before, after, edit tx)
    call_rules(before, after, edit tx)
    participant_rules(before, after, edit tx)
    event_rules(before, after, edit tx)
    agenda_rules(before, after, edit tx)
    grant_rules(before, after, edit tx)
    withdrawal_rules(before, after, edit tx)
    session_rules(before, after, edit tx)
    link_rules(before, after, edit tx)

    if not tx.skips_proof {
      proved require if before.is_valid() { after.is_valid() }
    }
  }
}

// `link_rules` also ends a person's links along with their tokens.
fn token_rules(before: State, after: State, edit tx: Tx) {
  State { tokens, generations, .. } = after
  is_media = tx.role == media_role

  tokens_by_media = tokens.all_changes(before.tokens, (_, old_token, token) => {
    is_media or (token is none and old_token is some(ended) and ended.expires <= tx.now)
  })

  kept_tokens_by_media =
    tx.keeps_rule("only the media system issues or revokes tokens", tokens_by_media)
  proved require kept_tokens_by_media

  // A generation is forgotten along with the last of its person's tokens.
  revoked_for_good = generations.all_changes(before.generations, (person, _, row) => {
    generation = row else return tokens.count_by(it => it.person, person) == 0
    is_media and generation > before.generation_of(person)
  })

  kept_revoked_for_good = tx.keeps_rule(
    "only the media system starts a generation, and none comes back",
    revoked_for_good,
  )
  proved require kept_revoked_for_good

  tokens_go_singly = tokens.size() >= before.tokens.size() - 1
  kept_tokens_go_singly = tx.keeps_rule("tokens are removed one at a time", tokens_go_singly)
  proved require kept_tokens_go_singly
}

fn call_rules(before: State, after: State, edit tx: Tx) {
  State { calls, .. } = after
  is_media = tx.role == media_role

  calls_by_media = calls.all_changes(before.calls, (_, _, _) => is_media)
  kept_calls_by_media = tx.keeps_rule("only the media system changes calls", calls_by_media)
  proved require kept_calls_by_media

  none_skipped = calls.all_changes(before.calls, (call, was, now) => {
    after.may_advance(call, was, now else return true)
  })

  kept_none_skipped = tx.keeps_rule("a call is known no further than its events go", none_skipped)
  proved require kept_none_skipped
}

// `grant_rules` also ends a host's grants along with their role.
fn participant_rules(before: State, after: State, edit tx: Tx) {
  State { participants, events, .. } = after
  is_media = tx.role == media_role

  roles_by_media = participants.all_changes(before.participants, ((call, _), _, role) => {
    is_media or after.is_swept(call, role)
  })

  kept_roles_by_media =
    tx.keeps_rule("only the media system says who takes part and who hosts", roles_by_media)
  proved require kept_roles_by_media

  // Only a participant has a playlist.
  joiners_take_part = events.all_changes(before.events, ((call, _), _, event) => {
    some(:movement(person, :join(_))) = event?.happening else return true
    participants.has((call, person))
  })
    and participants.all_changes(before.participants, ((call, _), _, role) => {
      role is not none or after.is_swept(call, role)
    })

  kept_joiners_take_part =
    tx.keeps_rule("whoever joins is a participant for good", joiners_take_part)
  proved require kept_joiners_take_part

  ejected_dont_host = events.all_changes(before.events, ((call, _), _, event) => {
    some(:movement(person, :eject)) = event?.happening else return true
    not after.is_host(call, person)
  })

  kept_ejected_dont_host = tx.keeps_rule("whoever is ejected stops being a host", ejected_dont_host)
  proved require kept_ejected_dont_host
}

// `participant_rules` also says what a join and an ejection do to a role.
fn event_rules(before: State, after: State, edit tx: Tx) {
  State { events, calls, .. } = after
  is_media = tx.role == media_role

  events_by_media = events.all_changes(before.events, (_, _, event) => is_media or event is none)
  kept_events_by_media = tx.keeps_rule("only the media system reports events", events_by_media)
  proved require kept_events_by_media

  history_is_fixed = events.all_changes(before.events, ((call, _), old_event, event) => {
    old_event is none or after.is_swept(call, event)
  })

  kept_history_is_fixed = tx.keeps_rule("an event is never rewritten", history_is_fixed)
  proved require kept_history_is_fixed

  none_held_back = events.all_changes(before.events, ((call, _), _, event) => {
    event is none or (calls.get(call) is some(row) and not events.has((call, row.known_events + 1)))
  })

  kept_none_held_back =
    tx.keeps_rule("an event counts once all before it have arrived", none_held_back)
  proved require kept_none_held_back

  // This looks only at an event's neighbors. `is_valid` is proved of all its call's.
  in_order = events.all_changes(before.events, ((call, sequence), _, event) => {
    event is none
      or (0 < sequence < Int.max_value()
        and after.is_in_order(call, sequence - 1, sequence)
        and after.is_in_order(call, sequence, sequence + 1))
  })

  tx.guard_rule("a call's events never go back in time", in_order)
}

// `grant_rules` also keeps an item as it is while it's granted.
fn agenda_rules(before: State, after: State, edit tx: Tx) {
  State { agenda, .. } = after

  agenda_by_hosts = agenda.all_changes(before.agenda, ((call, _), _, item) => {
    before.is_host(call, tx.user_id) or after.is_swept(call, item)
  })

  kept_agenda_by_hosts = tx.keeps_rule("only a host changes the agenda", agenda_by_hosts)
  proved require kept_agenda_by_hosts
}

fn grant_rules(before: State, after: State, edit tx: Tx) {
  State { grants, agenda, participants, .. } = after

  grants_by_hosts = grants.all_changes(before.grants, ((call, _, _), old_row, row) => {
    grant = row else return true
    grant.hosts.all(
      host => is_maker(host, old_row) or (host == tx.user_id and before.is_host(call, host))
    )
  })

  kept_grants_by_hosts = tx.keeps_rule("only a host grants, and in their own name", grants_by_hosts)
  proved require kept_grants_by_hosts

  taken_back_by_hosts = grants.all_changes(before.grants, ((call, _, _), old_row, row) => {
    grant = old_row else return true
    (row is none and before.is_host(call, tx.user_id))
      or grant.hosts.all(host => is_maker(host, row) or not after.is_host(call, host))
      or after.is_swept(call, row)
  })

  kept_taken_back_by_hosts = tx.keeps_rule(
    "a host's part in a grant lasts as long as their role, unless a host takes the grant back",
    taken_back_by_hosts,
  )
  proved require kept_taken_back_by_hosts

  // A grant refers to rows in two other tables, so it takes a rule on each of the three.
  grants_are_backed = grants.all_changes(before.grants, ((call, person, item), old_row, row) => {
    grant = row else return true
    (old_row is not none or (agenda.has((call, item)) and participants.has((call, person))))
      and not grant.hosts.is_empty()
      and grant.hosts.all(host => is_maker(host, old_row) or after.is_host(call, host))
  })

  kept_grants_are_backed =
    tx.keeps_rule("a grant has an agenda item, a participant and a host", grants_are_backed)
  proved require kept_grants_are_backed

  grants_end_with_items = agenda.all_changes(before.agenda, (key, old_item, item) => {
    old_item is none or after.is_swept(key.0, item) or grants.count_by(it => it.item, key) == 0
  })

  kept_grants_end_with_items =
    tx.keeps_rule("an agenda item that's granted isn't changed or removed", grants_end_with_items)
  proved require kept_grants_end_with_items

  grants_end_with_hosts = participants.all_changes(before.participants, (key, old_role, role) => {
    old_role != :host
      or role == :host
      or after.is_swept(key.0, role)
      or grants.count_by(it => it.host, key) == 0
  })

  kept_grants_end_with_hosts =
    tx.keeps_rule("a host who steps down leaves no grants", grants_end_with_hosts)
  proved require kept_grants_end_with_hosts

  grants_are_few = grants.all_changes(before.grants, ((call, _, _), old_grant, grant) => {
    grant is none or old_grant is not none or grants.count_under(call) <= max_grants
  })

  kept_grants_are_few = tx.keeps_rule("a call's grants fit in one change", grants_are_few)
  proved require kept_grants_are_few
}

fn withdrawal_rules(before: State, after: State, edit tx: Tx) {
  State { withdrawals, .. } = after

  withdrawals_by_hosts = withdrawals.all_changes(before.withdrawals, ((call, _), _, row) => {
    before.is_host(call, tx.user_id) or after.is_swept(call, row)
  })

  kept_withdrawals_by_hosts =
    tx.keeps_rule("only a host withdraws a passage or puts it back", withdrawals_by_hosts)
  proved require kept_withdrawals_by_hosts

  withdrawals_take_effect = withdrawals.all_changes(before.withdrawals, ((call, _), _, row) => {
    withdrawal = row else return true
    history.may_be_recorded(before, call, withdrawal.passage)
  })

  kept_withdrawals_take_effect = tx.keeps_rule(
    "a withdrawal covers something recorded, or reaches past what's known",
    withdrawals_take_effect,
  )
  proved require kept_withdrawals_take_effect
}

fn session_rules(before: State, after: State, edit tx: Tx) {
  State { sessions, .. } = after

  sessions_by_hosts = sessions.all_changes(before.sessions, ((call, _), _, row) => {
    before.is_host(call, tx.user_id) or after.is_swept(call, row)
  })

  kept_sessions_by_hosts =
    tx.keeps_rule("only a host closes a passage, or changes a session", sessions_by_hosts)
  proved require kept_sessions_by_hosts

  sessions_by_members = sessions.all_changes(before.sessions, ((call, _), old_row, row) => {
    session = old_row else return true
    session.members.has(tx.user_id)
      or session.members.all(member => not before.is_host(call, member))
      or after.is_swept(call, row)
  })

  kept_sessions_by_members = tx.keeps_rule(
    "while a member is a host, only members change or reopen a session",
    sessions_by_members,
  )
  proved require kept_sessions_by_members

  sessions_take_effect = sessions.all_changes(before.sessions, ((call, _), old_row, row) => {
    session = row else return true
    old_row is not none or before.may_close_anything(call, session)
  })

  kept_sessions_take_effect = tx.keeps_rule(
    "a new session covers something recorded, or reaches past what's known",
    sessions_take_effect,
  )
  proved require kept_sessions_take_effect
}

fn link_rules(before: State, after: State, edit tx: Tx) {
  State { links, calls, participants, tokens, generations, .. } = after
  is_media = tx.role == media_role

  links_by_makers = links.all_changes(before.links, ((call, maker, _), _, link) => {
    link is none or (maker == tx.user_id and calls.has(call) and participants.has((call, maker)))
  })

  kept_links_by_makers =
    tx.keeps_rule("only a participant makes a link, and in their own name", links_by_makers)
  proved require kept_links_by_makers

  links_are_fixed = links.all_changes(before.links, (_, old_link, new_link) => {
    link = new_link else return true
    old_link is none and link.expires <= tx.now + 720h
  })

  kept_links_are_fixed =
    tx.keeps_rule("a link lasts at most 30 days, and is never changed", links_are_fixed)
  proved require kept_links_are_fixed

  // Otherwise a link could be changed by moving it to a new id. This is only guarded, since a
  // proof doesn't know that a random token is new.
  link_tokens_are_new = links.all_changes(before.links, (_, _, new_link) => {
    link = new_link else return true
    before.links.count_by(it => it.token_hash, link.token_hash) == 0
  })

  tx.guard_rule("a new link has a new token", link_tokens_are_new)

  links_end_fairly = links.all_changes(before.links, ((call, maker, _), old_link, link) => {
    expires = old_link?.expires else return true
    is_revoked = is_media
      and (after.generation_of(maker) > before.generation_of(maker)
        or tokens.count_by(it => it.person, maker) == 0)
    maker == tx.user_id or expires <= tx.now or is_revoked or after.is_swept(call, link)
  })

  kept_links_end_fairly = tx.keeps_rule(
    "only its maker ends a link early, unless their tokens are revoked",
    links_end_fairly,
  )
  proved require kept_links_end_fairly

  links_end_with_tokens = tokens.all_changes(before.tokens, (_, old_token, _) => {
    token = old_token else return true
    token.expires <= tx.now or links.count_by(it => it.maker, token.person) == 0
  })
    and generations.all_changes(before.generations, (person, _, generation) => {
      generation is none or links.count_by(it => it.maker, person) == 0
    })

  kept_links_end_with_tokens =
    tx.keeps_rule("revoking a token ends its holder's links", links_end_with_tokens)
  proved require kept_links_end_with_tokens

  links_are_few = links.all_changes(before.links, ((_, maker, _), _, link) => {
    link is none or links.count_by(it => it.maker, maker) <= max_links
  })

  kept_links_are_few = tx.keeps_rule("a person's links fit in one change", links_are_few)
  proved require kept_links_are_few

  // Someone whose stored links are over the limit keeps them, and can still end them.
  links_are_small = links.all_changes(before.links, ((_, maker, _), _, link) => {
    link is none or links.sum_by(it => it.maker, maker) <= max_pieces_per_maker
  })

  kept_links_are_small =
    tx.keeps_rule("no new link takes its maker past their quota of pieces", links_are_small)
  proved require kept_links_are_small
}
