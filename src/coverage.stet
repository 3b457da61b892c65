// Works out which meters of a section have been walked, from walks that may overlap in any way.
import ../share/span { Meter, Span }

// Someone went along `span` at this time.
pub data Pass { span: Span, at: Moment }

// Meters that were all last walked at the same time. They're unseen if that was too long ago.
pub data Stretch { span: Span, last_walked: Moment?, is_walked: Bool }

pub data Coverage { stretches: List<Stretch>, walked: Int, unseen: Int }

pub spec fn was_walked(meter: Int, passes: [Pass], since: Moment) -> Bool {
  any pass in passes { pass.at > since and pass.span.from <= meter < pass.span.to }
}

// Only the passes after `since` still count.
pub fn survey(section: Span, passes: [Pass], since: Moment) -> Coverage {
  claim result.walked + result.unseen == section.to - section.from
  claim result.walked
    == range_list(section.from, section.to).count(meter => was_walked(meter, passes, since))

  // The stretches lie end to end along the whole section, and each is right about all its meters.
  claim result.stretches.first()?.span.from == section.from
  claim result.stretches.last()?.span.to == section.to
  claim every stretch in result.stretches { section.contains(stretch.span) }
  claim every i in 1..result.stretches.size {
    result.stretches[i - 1].span.to == result.stretches[i].span.from
  }

  claim every stretch in result.stretches {
    every meter in stretch.span.from..stretch.span.to {
      stretch.is_walked == was_walked(meter, passes, since)
    }
  }

  claim terminates
  decreases section.to - section.from

  // The newest pass along all of it hides any others that are no newer.
  cover = passes.filter(pass => pass.span.contains(section)).max_by(pass => pass.at)
  var visible = passes.filter(pass => {
    pass.span.overlaps(section) and (cover is not some(whole) or pass.at > whole.at)
  })

  if visible.is_empty() { return all_alike(section, cover?.at, since) }
  if cover is some(whole) { visible.push(whole) }
  prove every meter in section.from..section.to {
    was_walked(meter, visible, since) == was_walked(meter, passes, since)
  }

  // Each half hands on only the passes that end inside it, and one more, so the work doesn't grow
  // with the square of their number.
  middle = (section.from + section.to) / 2

  // allow(deep-input): a section can be halved at most 24 times.
  first = survey(Span { from: section.from, to: middle }, visible, since)
  second = survey(Span { from: middle, to: section.to }, visible, since)
  Coverage {
    stretches: joined(first.stretches, second.stretches),
    walked: first.walked + second.walked,
    unseen: first.unseen + second.unseen,
  }
}

fn all_alike(span: Span, last_walked: Moment?, since: Moment) -> Coverage {
  is_walked = last_walked is some(at) and at > since
  walked = if is_walked { span.length() } else { 0 }
  stretch = Stretch { span, last_walked, is_walked }
  Coverage { stretches: [stretch], walked, unseen: span.length() - walked }
}

// `second` starts where `first` ends. A stretch that was cut in two there is made whole again.
fn joined(first: [Stretch], second: [Stretch]) -> List<Stretch> {
  require first.size > 0
    and second.size > 0
    and first[first.size - 1].span.to == second[0].span.from

  (last, next) = (first[first.size - 1], second[0])
  if (last.last_walked, last.is_walked) != (next.last_walked, next.is_walked) {
    return first + second
  }

  whole = Stretch { ..last, span: Span { from: last.span.from, to: next.span.to } }
  first[..first.size - 1] + [whole] + second[1..]
}
