// Takes random steps on a volume and on the plain model, and compares all that a student can see.
import random { Rng }
import wastebasket { Problem, Volume }
import ./model { Model, joined }

const students: List<Text> = ["ann", "bo", "cy", "di"]

// A run uses the names of one row. They're so few that they often collide, even with a name that a
// restore would choose. The last two rows' make paths on each side of the longest that a save's
// result shows, and that a list does.
const name_sets: List<List<Text>> = [
  ["a", "b", "a (restored 1)"],
  ["v1.2", "v1.2 (restored 1)", "v1 (restored 2).2"],
  [".a", "a.", "é.b.c"],
  ["...", "a", "A"],
  ["a", "é".repeat(127), "🎨".repeat(65)],
  ["a", "é".repeat(2047), "🎨".repeat(1025)],
]

test "a volume agrees with the plain model" (seed: u32, size: u8) {
  set_time_limit(120s)
  var rng = random.new(seed)
  var model = Model { block_count: size % 40, block_size: [1, 3, 4][rng.below(3)] }
  var volume = Volume.new(model.block_count, model.block_size)
  class = students[..1 + rng.below(students.size)]
  names = name_sets[rng.below(name_sets.size)]

  // The rest of the class enrolls along the way.
  volume.enroll(class[0])
  model.enroll(class[0])
  for _ in 0..200 {
    take_step(edit volume, edit model, edit rng, class[rng.below(class.size)], names)
    expect volume.free_blocks() == model.free_blocks()
    for student in class { compare(volume, model, student) }
  }

  // Each file and folder that's kept can be found by its path.
  for loss in model.discarded {
    for item in loss.items {
      path = joined(model.path_of(loss) + item.path[1..])
      expect volume.versions(loss.student, path) == model.versions(loss.student, path)
    }
  }

  // Whatever is still listed has to come back, with the contents that the model kept.
  for student in class {
    for loss in model.discarded.reversed().filter(loss => loss.student == student) {
      expect volume.restore(student, loss.id) == model.restore(student, loss.id)
    }

    compare(volume, model, student)
  }
}

fn take_step(edit volume: Volume, edit model: Model, edit rng: Rng, student: Text, names: [Text]) {
  before = copy volume
  path = random_path(model, edit rng, student, names)
  (id, inner) = random_part(model, edit rng, names)

  // The clock jumps both ways, since age mustn't depend on it.
  now = Moment.from_seconds(rng.between(-1_000_000_000, 100_000_000_000))
  if model.under([student]).is_empty() and rng.chance(0.5) {
    volume.enroll(student)
    model.enroll(student)
    return
  }

  succeeded = match rng.below(27) {
    0..=3 =>
      agree(() => volume.make_folders(student, path), () => model.make_folders(student, path))
    4..=11 => {
      contents = random_contents(model, edit rng, student, path)
      agree(
        () => volume.write(student, path, contents, now),
        () => model.write(student, path, contents, now),
      )
    }
    12 | 13 => {
      to = random_path(model, edit rng, student, names)
      agree(() => volume.move(student, path, to, now), () => model.move(student, path, to, now))
    }
    14..=17 =>
      agree(() => volume.delete(student, path, now), () => model.delete(student, path, now))
    18..=20 => agree(() => volume.restore(student, id), () => model.restore(student, id))
    21..=23 => agree(
      () => volume.restore_part(student, id, inner),
      () => model.restore_part(student, id, inner),
    )
    24 | 25 => agree(() => volume.throw_away(student, id), () => model.throw_away(student, id))
    else => agree(() => volume.enroll(student), () => model.enroll(student))
  }

  expect succeeded or volume == before
  agree(() => volume.read(student, path), () => model.read(student, path))
  agree(() => volume.list(student, path), () => model.list(student, path))
  agree(() => volume.versions(student, path), () => model.versions(student, path))
  agree(() => volume.read_lost(student, id, inner), () => model.read_lost(student, id, inner))
  agree(() => volume.list_lost(student, id, inner), () => model.list_lost(student, id, inner))
}

type Outcome<T> = returned(T) | refused(Problem)

fn outcome<T: Owned>(call: fn() -> T fails Problem) -> Outcome<T> {
  :returned(call() catch problem { return :refused(problem) })
}

// Both calls have to return the same, or be refused for the same reason. Says if they returned.
fn agree<T: Owned + Equal>(
  real: fn() -> T fails Problem,
  plain: fn() -> T fails Problem,
) -> ignorable Bool {
  expected = outcome(plain)
  expect outcome(real) == expected
  expected is :returned(_)
}

// Now and then they're what the file already has, or differ from that by one byte.
fn random_contents(model: Model, edit rng: Rng, student: Text, path: Str) -> List<u8> {
  fresh = rng.bytes(rng.below(5 * model.block_size))
  var contents = model.read(student, path) catch _ { return fresh }
  match rng.below(8) {
    0 => {}
    1 => contents.push(0)
    2 => { _ = contents.pop() }
    3 if not contents.is_empty() => contents[rng.below(contents.size)] ^= 1
    else => return fresh
  }

  contents
}

// Starts from something live or lost.
fn random_path(model: Model, edit rng: Rng, student: Text, names: [Text]) -> Text {
  path = random_names(model, edit rng, student, names)
  spell(path, edit rng)
}

// Returns a loss's id and a path inside it. It may be somebody else's loss, or one that's gone.
fn random_part(model: Model, edit rng: Rng, names: [Text]) -> (Int, Text) {
  loss = rng.choice(model.discarded) else return (1, "")
  id = if rng.chance(0.9) { loss.id } else { rng.between(-1, model.loss_count + 1) }
  var path = copy loss.items[rng.below(loss.items.size)].path
  while rng.chance(0.1) { path.push(names[rng.below(names.size)]) }
  (id, spell(path, edit rng))
}

// Now and then the path gets extra slashes, or a name that isn't allowed.
fn spell(take path: List<Text>, edit rng: Rng) -> Text {
  while rng.chance(0.1) {
    path.insert(rng.between(1, path.size), ["", "", "", "", ".", ".."][rng.below(6)])
  }

  joined(path)
}

fn random_names(model: Model, edit rng: Rng, student: Text, names: [Text]) -> List<Text> {
  if rng.chance(0.02) { return [student] }
  lost = model.discarded.filter(loss => loss.student == student).map(loss => model.path_of(loss))
  if rng.chance(0.3) and rng.choice(lost) is some(former) {
    return former[..rng.between(2, former.size)]
  }

  var path = rng.choice(model.under([student]))?.path else [student]
  while path.size == 1 or rng.chance(0.4) { path.push(names[rng.below(names.size)]) }
  path
}

fn compare(volume: Volume, model: Model, student: Text) {
  for item in model.under([student]) {
    path = joined(item.path)
    if item.contents is some(contents) {
      expect volume.read(student, path) == contents
    } else {
      expect volume.list(student, path) == model.list(student, path)
    }
  }

  agree(() => volume.discarded_blocks(student), () => model.discarded_blocks(student))
  agree(() => volume.losses(student), () => model.losses(student))
}
