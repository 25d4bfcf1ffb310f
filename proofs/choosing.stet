// The proof that what's chosen follows text_rules.stet. None of this runs.

part of choosing

// It's of the first runs. The candidates are mentions, in order, and none that's sought is missing.
pub spec fn is_survey(scan: Scan, survey: Survey, count: Int) -> Bool {
  all = survey.candidates
  survey.roles == text_rules.roles(scan, count)
    and (every each in all {
      each.mention.at < count
        and identical(text_rules.mention_at(scan, each.mention.at), each.mention)
        and each.has_blank == text_rules.has_blank_at(scan, each.mention.at)
    })
    and (every later in 0..all.size {
      every earlier in 0..later { all[earlier].mention.at < all[later].mention.at }
    })
    and (every at in 0..count {
      if text_rules.is_sought_at(scan, at) {
        any each in all { each.mention.at == at }
      }
    })
}

// Each candidate of a better rank, and each of this rank among the first ones, is found unless it's
// displaced. No other is found yet.
spec fn Survey.are_settled(self, is_found: [Bool], rank: Int, count: Int) -> Bool {
  is_found.size == @candidates.size and every index, own in @candidates {
    is_found[index]
      == ((Int(@rank(own)) < rank or (Int(@rank(own)) == rank and index < count))
        and not @is_displaced(is_found, index))
  }
}

pub proof fn undisplaced_leaks_nothing(scan: Scan, survey: Survey, is_found: [Bool], index: Size) {
  spec all = survey.candidates

  require is_survey(scan, survey, scan.runs.size), index < all.size, is_found.size == all.size
  require not survey.is_displaced(is_found, index)

  claim not text_rules.would_leak(scan, all[index].mention.at)

  text_rules.roles_say_what_is_covered(scan, scan.runs.size)

  // An office is never a covered sequence. If the year is one, its mention is the candidate just
  // before this, and would displace it.
  at = all[index].mention.at
  prove if is_covered_at(scan, at - 1) { index > 0 and all[index - 1].mention.at == at - 1 }
}

pub proof fn displaced_gives_way(
  scan: Scan,
  survey: Survey,
  is_found: [Bool],
  index: Size,
  found: [Found],
) {
  spec all = survey.candidates

  require is_survey(scan, survey, scan.runs.size), index < all.size, is_found.size == all.size
  require every other in 0..all.size {
    if is_found[other] { is_among(scan, all[other].mention.at, found) }
  }

  spec at = all[index].mention.at
  claim if survey.is_displaced(is_found, index) { gives_way(scan, at, found) }
  claim if survey.is_displaced(is_found, index) and is_covered_at(scan, at) {
    is_covered_at(scan, at - 1)
  }

  text_rules.roles_say_what_is_covered(scan, scan.runs.size)
}
