// Traces one group through the pens, from its postings.
import ./farm { Posting }

// Fish that came to a stay at a sorting, from the earlier stay with this index.
pub data Source { stay: Size, fish: Size }

// The group's time in one pen, from its stocking or a sorting to the next sorting or the end.
pub data Stay {
  pen_id: Int,
  from: Moment,
  until: Moment,  // While it isn't over, this is the time of its latest count.
  is_over: Bool = false,
  sources: List<Source>,  // Only the first stay has none. Fish that stayed put are a source too.
  opening: Size,
  closing: Size,
  died: Size = 0,
  harvested: Size = 0,
  fish_seconds: Size = 0,  // How many fish were at risk, and for how long.
}

// What one entry did to the group.
pub data Step { at: Moment, postings: List<Posting> }

// `current` has the index of the stay in each pen that the group is in.
type Tracer { stays: List<Stay> = [], current: Map<Int, Size> = Map() }

// The steps are in order of time, and so are the stays, whose counts are the running estimates.
pub fn trace_stays(steps: [Step]) -> List<Stay> {
  var tracer = Tracer {}
  for step in steps {
    for posting in step.postings { tracer.count(step.at, posting) }
    tracer.regroup(step)
  }

  tracer.stays
}

fn Tracer.count(edit self, at: Moment, posting: Posting) {
  match posting.kind {
    :stocked => @begin(posting.pen_id, at, [], posting.fish)
    :died => @take_out(posting, at).died += posting.fish
    :harvested => @take_out(posting, at).harvested += posting.fish
    :fed | :moved | :gone => {}
  }
}

fn Tracer.take_out(edit self, posting: Posting, at: Moment) -> edit Stay {
  edit stay = @stays[@index_in(posting.pen_id)]
  stay.advance(at)

  // A count may be more than the estimate.
  stay.closing = max(stay.closing - posting.fish, 0)
  stay
}

// Ends the stays in the pens that the step moved the group from, to or out of, and begins new ones.
fn Tracer.regroup(edit self, step: Step) {
  moves = step.postings.filter(posting => posting.kind is :moved)
  gone = step.postings.filter(posting => posting.kind is :gone).map(posting => posting.pen_id)
  pen_ids =
    Set.of(gone + moves.map(move => move.pen_id) + moves.filter_map(move => move.to_pen_id)).keys()
  next =
    pen_ids.filter(pen_id => not gone.has(pen_id)).map(pen_id => (pen_id, @sources(pen_id, moves)))
  for pen_id in pen_ids {
    edit stay = @stays[@current.swap_remove(pen_id) else continue]
    stay.advance(step.at)
    stay.is_over = true
  }

  for (pen_id, sources) in next {
    @begin(pen_id, step.at, sources, sources.sum(source => source.fish))
  }
}

// Where the group's fish in a pen come from, once these moves are made.
fn Tracer.sources(self, pen_id: Int, moves: [Posting]) -> List<Source> {
  var sources = moves
    .filter(move => move.to_pen_id == some(pen_id))
    .map(move => Source { stay: @index_in(move.pen_id), fish: move.fish })
  stay = @current.get(pen_id) else return sources
  stayed = @stays[stay].closing - moves.filter(move => move.pen_id == pen_id).sum(move => move.fish)
  if stayed > 0 or sources.is_empty() { sources.push(Source { stay, fish: stayed }) }
  sources
}

fn Tracer.begin(edit self, pen_id: Int, at: Moment, take sources: List<Source>, fish: Size) {
  @current[pen_id] = @stays.size
  @stays.push(Stay { pen_id, from: at, until: at, sources, opening: fish, closing: fish })
}

fn Tracer.index_in(self, pen_id: Int) -> Size {
  @current.get(pen_id) else panic("a group only has postings for pens that it's in")
}

fn Stay.advance(edit self, to: Moment) {
  @fish_seconds += @closing * (to.seconds() - @until.seconds())
  @until = to
}
