// Decides which arm takes which key, and how each one bends. A random search proposes weaves, and
// `Weave.of` accepts only one that can be built. The search is seeded by the chord alone.
import random
import ./arm { Arm, Joint, Section, are_clear, head_offset, mm, never_touch }
import ./chord { Chord }
import ./keyboard { Key, Keyboard, plays, plays_in_any_order, share_out }
import ./measures { marimba_height }
import ./players { Player, Shoulder, shoulder_at, shoulder_width }
import ./shadows { Span, lit_share, shades_above }
import ./tangle
import ./weave_rules { all_crossings_show, all_weave, are_woven }

// `keys[i]` is the key that `arms[i]` plays. The arms are in the order of their shoulders.
pub type Weave {
  pub readonly players: List<Player>,
  pub readonly keyboard: Keyboard,
  pub readonly keys: List<Key>,
  pub readonly arms: List<Arm>,
}
  claim @players.size == 4 and @arms.size == 8 and @keys.size == 8
  claim every key in @keys { @keyboard.has(key) }
  claim every i in 0..8 { leaves(@arms[i], shoulder_at(@players, i)) }
  claim every i in 0..8 { rests_on(@arms[i], @keyboard, @keys[i]) }
  claim every i in 0..8 {
    every j in 0..i { never_touch(@arms[i], @arms[j]) }
  }
  claim are_woven(@arms)
  claim every player in @players { is_half_lit(player, @arms) }

// Whether the arm's first crease is the whole of the shoulder's edge, on the wall.
spec fn leaves(arm: Arm, shoulder: Shoulder) -> Bool {
  edge = arm.shoulder()
  edge.left + edge.right == 2000 * shoulder.x
    and edge.right - edge.left == 1000 * shoulder_width
    and edge.depth == 0
    and edge.height == 1000 * shoulder.height
}

// Whether the mallet's head, which lies flat beyond the arm's last crease, has its center on the
// spot where the key is struck.
spec fn rests_on(arm: Arm, keyboard: Keyboard, key: Key) -> Bool {
  neck = arm.mallet()
  neck.left + neck.right == 2000 * keyboard.x(key)
    and neck.depth + head_offset == 1000 * key.strike_depth()
    and neck.height == 1000 * marimba_height
}

// Any arm can shade a chest, so this is asked of the whole weave. Asking it of each pose, as for
// the heads, would also change the weaves that pass, and people may have printed those.
fn is_half_lit(player: Player, arms: [Arm]) -> Bool { lit_share(player.chest(), arms) >= 0.5 }

fn Weave.of(players: [Player], keyboard: Keyboard, keys: [Key], arms: [Arm]) -> Weave? {
  require players.size == 4 and arms.size == 8 and keys.size == 8
  proved require every key in keys { keyboard.has(key) }
  proved require every i in 0..8 { leaves(arms[i], shoulder_at(players, i)) }
  proved require every i in 0..8 { rests_on(arms[i], keyboard, keys[i]) }
  claim if result is some(weave) { weave.keys == keys }

  for i in 0..8 {
    for j in 0..i {
      if not are_clear(arms[i], arms[j]) { return none }
    }
  }

  if not (all_weave(arms) and all_crossings_show(arms)) { return none }
  if not players.all(player => is_half_lit(player, arms)) { return none }
  Weave { players, keyboard, keys, arms }
}

// slow/every_chord.stet shows that every chord finds a weave long before this.
const max_attempts = 10_000

pub fn for_chord(chord: Chord) -> Weave {
  claim plays(result.keys, chord)

  search(chord, max_attempts) else panic("every chord has a weave, but {chord.name} got none")
}

pub fn search(chord: Chord, attempts: Int) -> Weave? {
  claim if result is some(weave) { plays(weave.keys, chord) }

  var rng = random.new(chord.identity())
  for _ in 0..attempts {
    if attempt(chord, edit rng) is some(weave) { return weave }
  }

  none
}

fn attempt(chord: Chord, edit rng: random.Rng) -> Weave? {
  claim if result is some(weave) { plays(weave.keys, chord) }

  band = players.band(edit rng)
  var keys = copy share_out(chord, edit rng)[..]
  keyboard = Keyboard.around(keys)
  spec undealt = keys
  if not deal(edit keys, players.shoulders(band), keyboard, edit rng) { return none }
  proof plays_in_any_order(undealt, keys, chord)
  bend_arms(band, keyboard, keys, edit rng)
}

// Looks for a way to take each arm from its shoulder to the key that it was dealt.
fn bend_arms(band: [Player], keyboard: Keyboard, keys: [Key], edit rng: random.Rng) -> Weave? {
  require band.size == 4 and keys.size == 8
  proved require every key in keys { keyboard.has(key) }
  claim if result is some(weave) { weave.keys == keys }

  shoulders = players.shoulders(band)
  heads = band.map(player => player.under_head())
  var choices = List<List<Arm>>()
  for i in 0..8 {
    invariant choices.size == i
    invariant every j in 0..i { all_reach(choices[j], shoulders[j], keyboard, keys[j]) }

    choices.push(poses(shoulders[i], keyboard, keys[i], heads))
  }

  Weave.of(band, keyboard, keys, try tangle.untangle(choices, edit rng))
}

// A longer reach to the side would slant a strip so much that it got too thin.
const max_sideways = 82
const max_deals = 2000

// Shuffles the keys until each is in its arm's reach, and each arm has at least two others to
// cross.
fn deal(
  edit keys: List<Key>,
  shoulders: [Shoulder],
  keyboard: Keyboard,
  edit rng: random.Rng,
) -> Bool {
  claim is_permutation(keys, old keys)

  for _ in 0..max_deals {
    rng.shuffle(edit keys)
    var x = [0; 8]
    for i, key in keys { x[i] = keyboard.x(key) }
    if every i in 0..8 {
      (x[i] - shoulders[i].x).abs() <= max_sideways and swaps(x, i) >= 2
    } {
      return true
    }
  }

  false
}

// Counts the arms that start on one side of arm `i` and end on its other side.
fn swaps(ends: [Int], i: Int) -> Int {
  ends[..i].count(x => x > ends[i]) + ends[i + 1..].count(x => x < ends[i])
}

const stick_width = 3600

// The sheet has room for this much between a strip's end creases.
const max_strip_length = 106 * mm
const min_panel_depth = 9 * mm
const min_fold_degrees = 20

spec fn all_reach(arms: [Arm], shoulder: Shoulder, keyboard: Keyboard, key: Key) -> Bool {
  every arm in arms { leaves(arm, shoulder) and rests_on(arm, keyboard, key) }
}

// Returns the ways that an arm can reach a key, and keep its shadow off the players' heads. Each
// panel falls at a multiple of ten degrees, so the angles that are printed on the marks are round
// and exact.
fn poses(shoulder: Shoulder, keyboard: Keyboard, key: Key, heads: [Span]) -> List<Arm> {
  claim all_reach(result, shoulder, keyboard, key)

  start = centered_section(shoulder.x * mm, shoulder_width * mm, 0, shoulder.height * mm)
  depth = key.strike_depth() * mm - head_offset
  end = centered_section(keyboard.x(key) * mm, stick_width, depth, marimba_height * mm)

  var arms = List<Arm>()
  for upper in 0..=60 by 10 {
    for fore in -20..=60 by 10 {
      for stick in 20..=60 by 10 {
        if min((fore - upper).abs(), (stick - fore).abs()) < min_fold_degrees { continue }
        for elbow_depth in 10..=25 by 3 {
          arm = pose(start, end, elbow_depth * mm, [upper, fore, stick]) else continue
          if not heads.any(head => shades_above(arm, head)) { arms.push(arm) }
        }
      }
    }
  }

  arms
}

// The wrist goes where the forearm's line from the elbow meets the stick's line from the mallet.
fn pose(start: Section, end: Section, elbow_depth: Int, descents: [Int; 3]) -> Arm? {
  claim if result is some(arm) { arm.shoulder() == start and arm.mallet() == end }

  (upper, fore, stick) = (slope(descents[0]), slope(descents[1]), slope(descents[2]))
  elbow_height = F64(start.height) - upper * F64(elbow_depth)
  shortfall = elbow_height - fore * F64(end.depth - elbow_depth) - F64(end.height)
  stick_depth = shortfall / (stick - fore)
  wrist_depth = end.depth - microns(stick_depth)
  if min(wrist_depth - elbow_depth, end.depth - wrist_depth) < min_panel_depth { return none }

  // An arm stays above the keys, so it touches the marimba only with its mallet.
  elbow = Joint { depth: elbow_depth, height: microns(elbow_height) }
  wrist = Joint { depth: wrist_depth, height: end.height + microns(stick * stick_depth) }
  if min(elbow.height, wrist.height) < end.height + 3 * mm { return none }

  arm = Arm(start, elbow, wrist, end)
  sideways = end.middle() - start.middle()
  if arm.length().pow(2) + sideways.pow(2) <= max_strip_length.pow(2) { arm } else { none }
}

fn slope(degrees: Int) -> F64 { F64(degrees).to_radians().tan() }

fn microns(length: F64) -> Int { length.round().to_int() else panic("the length is finite") }

fn centered_section(x: Int, width: Int, depth: Int, height: Int) -> Section {
  Section { left: x - width / 2, right: x + width / 2, depth, height }
}
