// Decides whether a retake may replace the photograph at its position.

part of sharpness

fn Exposure.rejections(self) -> Int { @records.count(record => record.outcome is :rejected(_)) }

// If two photographs that differ could each replace the other, their order would change the report.
fn Exposure.may_replace(self, spoiled: Exposure) -> Bool {
  proved require @records.size == spoiled.records.size
  proved require every at, record in @records { record.region == spoiled.records[at].region }

  claim result == is_better_or_same(@records, spoiled.records)

  if @rejections() < spoiled.rejections() { return true }
  for at, record in @records {
    if not record.outcome.is_same_as(spoiled.records[at].outcome) { return false }
  }

  true
}

// Floats are compared by their bits, since == takes 0 for -0, and a NaN for unlike itself.
fn Outcome.is_same_as(self, other: Outcome) -> Bool {
  claim result == identical(self, other)

  match (self, other) {
    (:rejected(a), :rejected(b)) => a == b
    (:measured(a), :measured(b)) => a.direction == b.direction
      and a.mtf50 == b.mtf50
      and a.degrees.bits() == b.degrees.bits()
      and a.contrast.bits() == b.contrast.bits()
      and a.curve.map(x => x.bits()) == b.curve.map(x => x.bits())
    else => false
  }
}
