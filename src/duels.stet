// Shuffles each pair of districts, for the pair's own chance and for its junctions, in one pass.
//
// Which colonies change places depends only on how many there are. So pairs with the same number of
// colonies are run as a heat, which shares its decks.
part proofs/duels

import parallel
import ./dealt { Dealt, in_shuffle }
import ./deck { deck_size }
import ./junctions { Average, Junctions }
import ./range { Range }
import ./shuffles { Plan }
import ./sieve { Highest, Numbers, Picks, Sieve, vectors, width }
import ./survey { Survey }
import ./tally { Tally, bar_for, most_doubts }

// A heat's pairs have at most this many colonies in all, so that their tables stay in the cache.
const heat_size = 4096

// A heat takes stock after this many decks, or later on after a quarter as many as it has done.
const least_step = 4
const largest_step = 64

// `tally` is of all the shuffles only if the pair `is_finished`. If it is, and its own chance is at
// most 1 in 20, then `junctions` are the ones that differ.
pub data Finding { tally: Tally, is_finished: Bool, junctions: List<Size> }

// A pair isn't shuffled any further once `enough` labelings have surely scored as high as its own.
pub data Rules { plan: Plan, enough: Size }

// A junction whose count may still be low enough.
type Question { junction: Size, bar: Range, tally: Tally = Tally {} }

// One pair in a heat. If the junctions' coordinates explain its distances, `sieve` has no columns
// and `is_shared`. Its first district is wherever a deck's label is at most `level`. `counts` are
// how many colonies its districts really have.
type Duel {
  first: Size,
  second: Size,
  counts: ProofOnly<(Size, Size)>,
  level: u16,
  sieve: Sieve,
  is_shared: Bool,
  bar: Range,
  tally: Tally = Tally {},
  is_running: Bool = true,
  junction_sieves: List<Sieve>,
  questions: List<Question>,
  quiet_lengths: List<F32> = [],
  differing: List<Size> = [],
}

// These labels give each of the duel's districts exactly as many colonies as it really has.
spec fn Duel.is_split_by(self, labels: [u16]) -> Bool {
  labels.count(label => label <= @level) == @counts.0 and labels.size == @counts.0 + @counts.1
}

// `averages` has the average wing of each colony.
pub fn run(
  survey: Survey,
  averages: [Average],
  pairs: [(Size, Size)],
  rules: Rules,
) -> List<Finding> {
  heats = heats_of(pairs.map(((a, b)) => (colony_count(survey, a), colony_count(survey, b))))
  results =
    parallel.map(heats, heat => run_heat(survey, averages, heat.map(at => pairs[at]), rules))

  var findings =
    List.filled(pairs.size, Finding { tally: Tally {}, is_finished: false, junctions: [] })
  for number, heat in heats {
    for place, at in heat { findings[at] = results[number][place] }
  }

  findings
}

fn colony_count(survey: Survey, district: Size) -> Size {
  survey.study.districts[district].colonies.size
}

spec fn pair_size(survey: Survey, pair: (Size, Size)) -> Int {
  districts = survey.study.districts
  if pair.0 < districts.size and pair.1 < districts.size {
    districts[pair.0].colonies.size + districts[pair.1].colonies.size
  } else {
    0
  }
}

// Returns positions in `counts`. A heat is in the order of its first counts, and the largest is
// first.
fn heats_of(counts: [(Size, Size)]) -> List<List<Size>> {
  claim every heat in result { is_heat(heat, counts) }

  order = counts.sorted_indexes((a, b) => (a.0 + a.1, a.0) < (b.0 + b.1, b.0))
  var heats = List<(Int, List<Size>)>()
  for alike in order.chunks_by(at => counts[at].0 + counts[at].1) {
    invariant every heat in heats { is_heat(heat.1, counts) }

    colonies = counts[alike[0]].0 + counts[alike[0]].1
    heat_count = alike.size.ceil_div(max(heat_size / colonies, 1))
    for heat in alike.chunks(alike.size.ceil_div(heat_count)) {
      heats.push((heat.size * colonies, heat.map(at => Size(at))))
    }
  }

  heats.sorted_by(heat => -heat.0).map(heat => heat.1)
}

spec fn is_heat(heat: [Size], counts: [(Size, Size)]) -> Bool {
  (every at in heat { at < counts.size }) and every at in heat {
    counts[at].0 + counts[at].1 == counts[heat[0]].0 + counts[heat[0]].1
  }
}

// A colony's label is the number of pairs whose first district ends before it.
fn heat_labels(ends: [Size], colonies: Size) -> List<u16> {
  claim result.size == colonies
  claim every end in ends {
    if 0 < end <= colonies { result.count(label => label <= result[end - 1]) == end }
  }

  labels = List.filled_by(colonies, colony => u16(ends.count(end => end <= colony)))
  prove every end in ends {
    if 0 < end <= colonies { labels.count(label => label <= labels[end - 1]) == end }
  } by {
    splits_at(labels, ends, end)
  }

  labels
}

fn run_heat(
  survey: Survey,
  averages: [Average],
  pairs: [(Size, Size)],
  rules: Rules,
) -> List<Finding> {
  proved require every pair in pairs { pair_size(survey, pair) == pair_size(survey, pairs[0]) }

  ends = pairs.map(pair => colony_count(survey, pair.0))
  labels = heat_labels(ends, ends[0] + colony_count(survey, pairs[0].1))
  var duels =
    parallel.filled_by(pairs.size, at => Duel.of(survey, averages, pairs[at], labels[ends[at] - 1]))
  deck_count = rules.plan.shuffles.ceil_div(deck_size)
  var done = 0
  while done < deck_count and duels.any(duel => duel.is_running) {
    invariant every duel in duels { duel.is_split_by(labels) }

    step = min((done / 4).clamp(least_step, largest_step), deck_count - done)
    parts = parallel.filled_by(step, at => play(duels, labels, done + at, rules.plan))
    for at, edit duel in duels {
      if not duel.is_running { continue }
      for tallies in parts { duel.add(tallies[at]) }
      duel.take_stock(survey, averages, rules)
    }

    done += step
  }

  duels.parallel_each((_, edit duel) => {
    if duel.questions.is_empty() { return }
    own = junctions_of(survey, averages, duel.first, duel.second)
    duel.settle(own, rules.plan)
    duel.differing = own.named(duel.questions.map(question => question.junction))
  })

  duels.map(duel => Finding {
    tally: duel.tally,
    is_finished: duel.is_running,
    junctions: duel.differing,
  })
}

// A duel makes these again when it needs them, which is quick, and saves a third of its memory.
fn junctions_of(survey: Survey, averages: [Average], first: Size, second: Size) -> Junctions {
  (a, b) = (survey.study.districts[first].colonies, survey.study.districts[second].colonies)
  Junctions.of(averages[a[0]..][..a.size], averages[b[0]..][..b.size])
}

fn Duel.of(survey: Survey, averages: [Average], pair: (Size, Size), level: u16) -> Duel {
  claim result.counts == (colony_count(survey, pair.0), colony_count(survey, pair.1))
  claim result.level == level

  (first, second) = pair
  (own, first_count) = (junctions_of(survey, averages, first, second), colony_count(survey, first))
  clouds = List.filled_by(own.observed.size, junction => own.cloud(junction))
  junction_sieves = clouds.map(cloud => Sieve.of(cloud, first_count))

  scatter = survey.scatter([first, second])
  shared = scatter.margin_with(clouds.flat_map(cloud => cloud.columns))
  sieve = match shared {
    some(margin) => Sieve.over(junction_sieves, scatter.squares, margin, first_count)
    none => Sieve.of(scatter.cloud(), first_count)
  }

  questions = List.filled_by(clouds.size, junction => {
    Question {
      junction,
      bar: bar_for(Range { low: own.observed[junction], high: own.observed[junction] }),
    }
  })

  var duel = Duel {
    first,
    second,
    counts: proof_only((first_count, colony_count(survey, second))),
    level,
    sieve,
    is_shared: shared is not none,
    bar: bar_for(scatter.observed()),
    junction_sieves,
    questions,
  }

  duel.find_quiet_lengths()
  duel
}

fn Duel.find_quiet_lengths(edit self) {
  lowest = @questions.map(question => question.bar.low).min() else return
  @quiet_lengths = @junction_sieves.map(sieve => sieve.quiet_length(lowest))
}

// `tallies` are the pair's own, and then one for each question.
fn Duel.add(edit self, tallies: [Tally]) {
  @tally.add(tallies[0])
  for at, edit question in @questions { question.tally.add(tallies[at + 1]) }
}

fn Duel.take_stock(edit self, survey: Survey, averages: [Average], rules: Rules) {
  if @tally.doubts.size > most_doubts { survey.settle([@first, @second], rules.plan, edit @tally) }

  chance = @tally.least_chance(rules.plan)
  @is_running = chance.ways < rules.enough
  if not (@is_running and chance.is_beyond_chance()) { @questions.clear() }
  @questions.retain(question => question.is_open(rules.plan))
  if @questions.any(question => question.tally.doubts.size > most_doubts) {
    @settle(junctions_of(survey, averages, @first, @second), rules.plan)
  }

  @find_quiet_lengths()
}

// Settles the doubts of each junction that they could tip, and drops those that aren't beyond
// chance.
fn Duel.settle(edit self, own: Junctions, plan: Plan) {
  for edit question in @questions {
    if question.tally.most_chance(plan).is_beyond_chance() { continue }
    junction = question.junction
    question.tally.settle(doubts => own.count_reaching(junction, plan, doubts))
  }

  @questions.retain(question => question.is_open(plan))
}

fn Question.is_open(self, plan: Plan) -> Bool { @tally.least_chance(plan).is_beyond_chance() }

// Returns what one deck adds to each duel.
fn play(duels: [Duel], labels: [u16], number: Size, plan: Plan) -> List<List<Tally>> {
  proved require every duel in duels { duel.is_split_by(labels) }

  shuffles = Dealt.of(labels, number, plan)
  var picks = sieve.room_for_picks(labels.size), picked: u16? = none
  duels.map(duel => {
    invariant if picked is some(level) { sieve.are_picked(picks, shuffles.levels, level) }

    if not duel.is_running { return [] }
    if picked != duel.level { sieve.find_picks(shuffles.levels, duel.level, edit picks) }
    picked = duel.level
    prove every v in 0..vectors {
      every k in 0..width { duel.is_split_by(in_shuffle(shuffles.levels, v, k)) }
    } by {
      keeps_split(duel, in_shuffle(shuffles.levels, v, k), labels)
    }

    duel.play(picks, shuffles)
  })
}

fn Duel.play(self, picks: [Picks], shuffles: Dealt) -> List<Tally> {
  proved require sieve.are_picked(picks, shuffles.levels, @level)
  proved require every v in 0..vectors {
    every k in 0..width { @is_split_by(in_shuffle(shuffles.levels, v, k)) }
  }

  var lengths: Numbers = [[0.0; width]; vectors], highest = Highest {}
  if @is_shared or not @questions.is_empty() {
    quiet = if @questions.is_empty() { @quiet_lengths[..0] } else { @quiet_lengths[..] }
    sieve.sift_all(@junction_sieves, picks, quiet, edit lengths, edit highest)
  }

  if not @is_shared {
    lengths = [[0.0; width]; vectors]
    @sieve.add_lengths(picks, edit lengths)
  }

  var own = Highest {}
  @sieve.raise(picks, lengths, @sieve.quiet_length(@bar.low), edit own)
  var tallies: List<Tally> = [shuffles.tally(own, @bar)]
  for question in @questions { tallies.push(shuffles.tally(highest, question.bar)) }
  tallies
}
