// A yes for the whole order, which accepts several lines' notices at once.
part of backorder

// A batch is the notices that one step issued for an order. Its later batches have higher numbers.
pub data Issued { id: Int, line_number: Int, number: Int, batch: Int }
pub Issued is Row

// The lines once each has taken the yes to its own notice, and then once accessories have followed
// their gifts. Both are saved, so an accessory's own consent goes on record before its tie's.
pub data OrderYes { answered: Lines, covered: Lines, notice_ids: List<Int> }

// Says yes to the named notice and to the order's sent ones, or fails as a yes to that one alone
// would. `latest` has each line's latest notice, by the line's number.
pub fn after_order_yes(
  lines: Lines,
  named: Issued,
  latest: Map<Int, Issued>,
  today: Date,
) -> OrderYes {
  claim never panics except [no_such_row]
  claim succeeds
    == (is_in_time_at(lines, named.line_number, today)
      and named.number == lines[named.line_number].notice_count)

  claim if succeeds {
    gives_each_line_its_date(lines, named, latest, today, result)
  }

  claim if succeeds {
    lists_what_it_accepted(lines, named, latest, today, result.notice_ids)
  }

  claim if succeeds {
    keeps_terms(lines, result.covered)
      and (if ties_are_sound(lines) { ties_are_sound(result.covered) })
      and (if times_are_short(lines, today) { times_are_short(result.covered, today) })
  }

  check_action(lines, named.line_number, :accept(named.number), today)
  answered = taking_own_notices(lines, named, latest, today)
  prove every n: Int {
    new_date(lines, answered, n) == date_taken(lines, n, named, latest, today)
  }

  prove every n: Int {
    (answered.get(n) != lines.get(n)) == (date_taken(lines, n, named, latest, today) is not none)
  }

  covered = following_gifts(lines, answered)
  prove every n, was in lines { only_waits_longer(was, covered[n]) } by {
    waits_add_up(was, answered[n], covered[n])
  }

  proof longer_waits_keep_the_order(lines, covered, today)
  prove if ties_are_sound(lines) { ties_are_sound(covered) } by {
    following_keeps_ties(lines, answered, covered)
  }

  OrderYes { answered, covered, notice_ids: accepted_ids(lines, answered, latest) }
}

fn taking_own_notices(lines: Lines, named: Issued, latest: Map<Int, Issued>, today: Date) -> Lines {
  claim every n, _ in result { lines.has(n) }
  claim every n, was in lines {
    result.get(n) is some(now)
      and has_taken(was, now, date_taken(lines, n, named, latest, today))
      and only_waits_longer(was, now)
  }

  map_lines(lines, (n, line) => {
    notice = latest.get(n) else return line

    // An answer to an old notice never approves a newer delay, even on another line.
    if notice.batch > named.batch { return line }
    if n != named.line_number and not line.has_live_sent_notice() { return line }

    // A line that can't take a yes is left as it is, and doesn't keep the others from theirs.
    if not line.is_in_time(today) or notice.number != line.notice_count { return line }
    line.accepting()
  })
}

// Lets each accessory wait as long as its gift, if that has just taken the yes.
fn following_gifts(before: Lines, answered: Lines) -> Lines {
  claim every n, _ in result { answered.has(n) }
  claim every n, was in answered {
    result.get(n) is some(now)
      and has_followed(was, now, new_date(before, answered, was.gift))
      and only_waits_longer(was, now)
  }

  map_lines(answered, (_, line) => {
    gift = line.gift else return line
    date = gift_line(answered, gift).accepted_through
    if date > gift_line(before, gift).accepted_through { line.waiting_through(date) } else { line }
  })
}

fn accepted_ids(before: Lines, answered: Lines, latest: Map<Int, Issued>) -> List<Int> {
  claim result.is_sorted()
  claim every id: Int {
    result.has(id)
      == any n, notice in latest { notice.id == id and answered.get(n) != before.get(n) }
  }

  var ids = List<Int>()
  for n, notice in latest {
    if answered.get(n) != before.get(n) { ids.push(notice.id) }
  }

  ids.sorted()
}
