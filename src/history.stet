// Traces one group through the pens, from its postings.
import ./farm { Posting, PostingKind, fish_posted }
import ./shares { Weight }

// Fish that came to a stay at a sorting, from the earlier stay with this index.
pub data Source { stay: Size, fish: Size, is_counted: Bool = false }

// The group's time in one pen, from its stocking or a sorting to the next sorting or the end.
pub data Stay {
  pen_id: Int,
  from: Moment,
  until: Moment,  // While it isn't over, this is the time of its latest count.
  is_over: Bool = false,
  sources: List<Source>,  // Only the first stay has none. Fish that stayed put are a source too.
  opening: Size,
  closing: Size,
  died: Size = 0,
  harvested: Size = 0,
  fish_seconds: Weight = 0,  // How many fish were at risk, and for how long.
}

// What one entry did to the group.
pub data Step { at: Moment, postings: List<Posting> }

fn Step.pen_ids(self, kind: PostingKind) -> List<Int> {
  @postings.filter(posting => posting.kind == kind).map(posting => posting.pen_id)
}

// The stocking that started the group.
pub data Origin { pen_id: Int, at: Moment, fish: Size }

// All the fish come from the first stay, by way of earlier ones.
pub spec fn is_traced(stays: [Stay]) -> Bool {
  stays.size > 0 and stays[0].sources.is_empty() and every at in 1..stays.size {
    come_from(stays[at].sources, at)
      and stays[at].opening == stays[at].sources.sum(source => source.fish)
  }
}

// There's a source, and each is among the first `count` stays.
spec fn come_from(sources: [Source], count: Int) -> Bool {
  sources.size > 0 and every source in sources { source.stay < count }
}

spec fn posted_in(kind: PostingKind, steps: [Step]) -> Int {
  steps.sum(step => fish_posted(kind, step.postings))
}

// `current` has the index of the stay in each pen that the group is in.
type Tracer { stays: List<Stay>, current: Map<Int, Size> }
  claim is_traced(@stays)
  claim every _, at in @current { at < @stays.size }

spec fn Tracer.died(self) -> Int { @stays.sum(stay => stay.died) }
spec fn Tracer.harvested(self) -> Int { @stays.sum(stay => stay.harvested) }

// The steps are in order of time, and so are the stays, whose counts are the running estimates.
pub fn trace_stays(origin: Origin, steps: [Step]) -> List<Stay> {
  claim is_traced(result)

  // The history has the count at stocking, and each death and harvest once.
  claim result[0].opening == origin.fish
  claim result.sum(stay => stay.died) == posted_in(:died, steps)
  claim result.sum(stay => stay.harvested) == posted_in(:harvested, steps)

  var tracer = Tracer {
    stays: [Stay.new(origin.pen_id, origin.at, [], origin.fish)],
    current: Map.of_pairs([(origin.pen_id, Size(0))]),
  }

  for done, step in steps {
    // The stays so far have each count of the steps so far.
    invariant tracer.died() == posted_in(:died, steps[..done])
      and tracer.harvested() == posted_in(:harvested, steps[..done])

    tracer.count(step)
    tracer.regroup(step)
  }

  tracer.stays
}

fn Tracer.count(edit self, step: Step) {
  claim @died() == (old self).died() + fish_posted(:died, step.postings)
  claim @harvested() == (old self).harvested() + fish_posted(:harvested, step.postings)

  for Posting { kind, pen_id, fish, .. } in step.postings {
    match kind {
      :died => @stays[@index_in(pen_id)].take_out(step.at, died: fish)
      :harvested => @stays[@index_in(pen_id)].take_out(step.at, harvested: fish)
      :stocked | :fed | :moved | :counted | :emptied | :gone => {}
    }
  }
}

// Ends the stays in the pens that the step moved the group from, to or out of, and begins new ones.
fn Tracer.regroup(edit self, step: Step) {
  claim @died() == (old self).died() and @harvested() == (old self).harvested()

  moves = step.postings.filter(posting => posting.kind is :moved | :counted)
  (gone, emptied) = (step.pen_ids(:gone), step.pen_ids(:emptied))
  pen_ids =
    Set.of(gone + moves.map(move => move.pen_id) + moves.filter_map(move => move.to_pen_id)).keys()
  next = pen_ids
    .filter(pen_id => not gone.has(pen_id))
    .map(pen_id => (pen_id, @sources(pen_id, moves, emptied.has(pen_id))))
  for pen_id in pen_ids {
    edit stay = @stays[@current.swap_remove(pen_id) else continue]
    stay.advance(step.at)
    stay.is_over = true
  }

  for (pen_id, sources) in next {
    @stays.push(Stay.new(pen_id, step.at, sources, sources.sum(source => source.fish)))
    @current[pen_id] = @stays.size - 1
  }
}

// Where the group's fish in a pen come from, once these moves are made.
fn Tracer.sources(self, pen_id: Int, moves: [Posting], is_emptied: Bool) -> List<Source> {
  claim come_from(result, @stays.size)

  var sources = moves.filter(move => move.to_pen_id == some(pen_id)).map(move => Source {
    stay: @index_in(move.pen_id),
    fish: move.fish,
    is_counted: move.kind is :counted,
  })

  if not sources.is_empty() and (is_emptied or not @current.has(pen_id)) { return sources }
  stay = @index_in(pen_id)

  // A counted move may be more than the estimate.
  moved = moves.filter(move => move.pen_id == pen_id).sum(move => move.fish)
  stayed = max(@stays[stay].closing - moved, 0)
  if stayed > 0 or sources.is_empty() { sources.push(Source { stay, fish: stayed }) }
  sources
}

fn Tracer.index_in(self, pen_id: Int) -> Size {
  @current.get(pen_id) else panic("a group only has postings for pens that it's in")
}

fn Stay.new(pen_id: Int, at: Moment, take sources: List<Source>, fish: Size) -> Stay {
  Stay { pen_id, from: at, until: at, sources, opening: fish, closing: fish }
}

fn Stay.take_out(edit self, at: Moment, died: Size = 0, harvested: Size = 0) {
  @advance(at)
  @died += died
  @harvested += harvested

  // A count may be more than the estimate.
  @closing = max(@closing - died - harvested, 0)
}

fn Stay.advance(edit self, to: Moment) {
  @fish_seconds += i128(@closing) * (to.seconds() - @until.seconds())
  @until = to
}
