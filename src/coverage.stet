// Works out which meters of a section have been walked, from walks that may overlap in any way.
import ../share/span { Meter, Span }

// Someone went along `span` at this time.
pub data Pass { span: Span, at: Moment }

// Meters that were all last walked at the same time. They're unseen if that was too long ago.
pub data Stretch { span: Span, last_walked: Moment?, is_walked: Bool }

pub data Coverage { stretches: List<Stretch>, walked: Int, unseen: Int }

pub spec fn was_walked(meter: Int, passes: [Pass], since: Moment) -> Bool {
  any pass in passes { pass.at > since and pass.span.from <= meter < pass.span.to }
}

// Only the passes after `since` still count.
pub fn survey(section: Span, passes: [Pass], since: Moment) -> Coverage {
  claim result.walked + result.unseen == section.to - section.from
  claim result.walked
    == range_list(section.from, section.to).count(meter => was_walked(meter, passes, since))

  // The stretches lie end to end along the whole section, and each is right about all its meters.
  claim result.stretches.first()?.span.from == section.from
  claim result.stretches.last()?.span.to == section.to
  claim every i in 1..result.stretches.size {
    result.stretches[i - 1].span.to == result.stretches[i].span.from
  }

  claim every stretch in result.stretches {
    every meter in stretch.span.from..stretch.span.to {
      stretch.is_walked == was_walked(meter, passes, since)
    }
  }

  var coverage = Coverage { stretches: [], walked: 0, unseen: 0 }, from = section.from
  while from < section.to {
    stretch = first_stretch(Span { from, to: section.to }, passes, since)
    if stretch.is_walked {
      coverage.walked += stretch.span.length()
    } else {
      coverage.unseen += stretch.span.length()
    }

    from = stretch.span.to
    coverage.stretches.push(stretch)
  }

  coverage
}

// The stretch that `rest` begins with. It goes on until its newest pass ends, or a newer one
// starts.
fn first_stretch(rest: Span, passes: [Pass], since: Moment) -> Stretch {
  claim result.span.from == rest.from and result.span.to <= rest.to
  claim every meter in result.span.from..result.span.to {
    result.is_walked == was_walked(meter, passes, since)
  }

  newest = passes.filter(pass => pass.span.has(rest.from)).max_by(pass => pass.at)
  var to: Meter = min(newest?.span.to else rest.to, rest.to)
  for pass in passes {
    is_newer = newest is not some(current) or pass.at > current.at
    if is_newer and rest.from < pass.span.from < to { to = pass.span.from }
  }

  is_walked = newest is some(pass) and pass.at > since
  Stretch { span: Span { from: rest.from, to }, last_walked: newest?.at, is_walked }
}
