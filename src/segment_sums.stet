// Proves that the segments add up to the whole panel. None of this runs.
part of results

proof fn rows_add_up(rows: [Tally], segments: [Segment], answers: [Answer]) {
  require compares(rows, segments, answers) and not segments.is_empty()
  require access.are_distinct(segments)
  require every answer in answers { answer.segment is none or is_among(answer, segments) }
  claim adds_up(rows)

  prove every cents: Int {
    every verdict: Verdict {
      rows[..rows.size - 1].sum(row => group_size(row.panel, cents, verdict))
        == group_size(rows[rows.size - 1].panel, cents, verdict)
    }
  } by {
    group_adds_up(rows, segments, answers, cents, verdict)
  }
}

proof fn group_adds_up(
  rows: [Tally],
  segments: [Segment],
  answers: [Answer],
  cents: Int,
  verdict: Verdict,
) {
  require compares(rows, segments, answers) and not segments.is_empty()
  require access.are_distinct(segments)
  require every answer in answers { answer.segment is none or is_among(answer, segments) }
  claim rows[..rows.size - 1].sum(row => group_size(row.panel, cents, verdict))
    == group_size(rows[rows.size - 1].panel, cents, verdict)

  segments_add_up(rows[..segments.size], segments, answers, cents, verdict)
  row_counts(rows[segments.size], answers, cents, verdict)
  row_counts(rows[segments.size + 1], answers, cents, verdict)
}

spec fn is_among(answer: Answer, segments: [Segment]) -> Bool {
  segments.any(segment => counts_in(answer, :segment(segment)))
}

// No two segments have the same id, so their rows count each of their answers once.
proof fn segments_add_up(
  rows: [Tally],
  segments: [Segment],
  answers: [Answer],
  cents: Int,
  verdict: Verdict,
) {
  require access.are_distinct(segments) and rows.size == segments.size
  require every i, row in rows {
    row.scope == Scope.segment(segments[i]) and row.is_true_of(those_in(row.scope, answers))
  }

  claim rows.sum(row => group_size(row.panel, cents, verdict)) == answers.count(
    answer => is_among(answer, segments) and answer.prices.verdict(cents) == verdict
  )

  if rows.size > 0 {
    last = rows.size - 1
    segments_add_up(rows[..last], segments[..last], answers, cents, verdict)
    row_counts(rows[last], answers, cents, verdict)
  }
}

proof fn row_counts(row: Tally, answers: [Answer], cents: Int, verdict: Verdict) {
  require row.is_true_of(those_in(row.scope, answers))
  claim group_size(row.panel, cents, verdict) == answers.count(
    answer => counts_in(answer, row.scope) and answer.prices.verdict(cents) == verdict
  )
}
