// Takes random steps on a volume and on the plain model, and compares all that a student can see.
import random { Rng }
import wastebasket { Entry, Kind, Loss, Volume }
import ./model { Item, Model, block_size, blocks_of, size_of }

const students: List<Text> = ["ann", "bo", "cy", "di"]
const now = Moment.epoch()

test "a volume agrees with the plain model" (seed: u32, size: u8) {
  set_time_limit(120s)
  var rng = random.new(seed), model = Model { block_count: size % 40 }
  var volume = Volume.new(model.block_count, block_size)
  class = students[..1 + rng.below(students.size)]
  for student in class {
    volume.enroll(student)
    model.make_folders([student])
  }

  for _ in 0..150 {
    take_step(edit volume, edit model, edit rng, class[rng.below(class.size)])
    expect volume.free_blocks() == model.free_blocks()
    for student in class { compare(volume, model, student) }
  }

  // Whatever is still listed has to come back, with the contents that the model kept.
  for student in class {
    for loss in volume.losses(student) {
      expect volume.restore(student, loss.id) == joined(model.restore(student, loss.id))
    }

    compare(volume, model, student)
  }
}

// A refused call has to be refused by both, and to leave the volume exactly as it was.
fn take_step(edit volume: Volume, edit model: Model, edit rng: Rng, student: Text) {
  before = copy volume
  path = random_path(model, edit rng, student)
  agreed = match rng.below(10) {
    0 | 1 => (
      succeeded(() => volume.make_folders(student, joined(path))),
      succeeded(() => model.make_folders(path)),
    )
    2..=5 => {
      contents = rng.bytes(rng.below(5 * block_size))
      var purged = List<Int>(), expected = List<Int>()
      outcomes = (
        succeeded(() => {
          purged = volume.write(student, joined(path), contents, now).purged.map(loss => loss.id)
        }),
        succeeded(() => { expected = model.write(path, contents) }),
      )

      expect purged == expected
      outcomes
    }
    6 => {
      to = random_path(model, edit rng, student)
      (
        succeeded(() => { volume.move(student, joined(path), joined(to), now) }),
        succeeded(() => model.move(path, to)),
      )
    }
    7 | 8 => (
      succeeded(() => { volume.delete(student, joined(path), now) }),
      succeeded(() => { model.discard(path, false) }),
    )
    else => {
      // This may be somebody else's loss.
      id = rng.choice(model.discarded.map(loss => loss.id)) else 1
      var restored = "", expected = ""
      outcomes = (
        succeeded(() => { restored = volume.restore(student, id) }),
        succeeded(() => { expected = joined(model.restore(student, id)) }),
      )

      expect restored == expected
      outcomes
    }
  }

  expect agreed.0 == agreed.1
  expect agreed.0 or volume == before
}

fn succeeded<E>(call: fn() fails E) -> Bool {
  call() catch _ { return false }
  true
}

// Starts from something live or lost, and uses so few names that they often collide.
fn random_path(model: Model, edit rng: Rng, student: Text) -> List<Text> {
  lost = model.discarded.filter(loss => loss.student == student).map(loss => model.path_of(loss))
  if rng.chance(0.3) and rng.choice(lost) is some(former) {
    return former[..rng.between(2, former.size)]
  }

  items = model.under([student])
  var path = copy items[rng.below(items.size)].path
  while path.size == 1 or rng.chance(0.4) { path.push(["a", "b", "a (restored 1)"][rng.below(3)]) }
  path
}

fn joined(path: [Text]) -> Text { path[1..].join("/") }

fn kind_of(item: Item) -> Kind {
  if item.contents is none { :folder } else { :file }
}

fn compare(volume: Volume, model: Model, student: Text) {
  for item in model.under([student]) {
    if item.contents is some(contents) {
      expect volume.read(student, joined(item.path)) == contents
    } else {
      expect volume.list(student, joined(item.path)) == entries(model, item.path)
    }
  }

  expect volume.discarded_blocks(student) == model.discarded_blocks(student)
  expect volume.losses(student)
    == model.discarded.reversed().filter(loss => loss.student == student).map(loss => Loss {
      id: loss.id,
      student,
      path: joined(model.path_of(loss)),
      kind: kind_of(loss.items[0]),
      size: size_of(loss.items),
      blocks: blocks_of(loss.items),
      cause: if loss.was_replaced { :replaced } else { :deleted },
      when: now,
    })
}

fn entries(model: Model, folder: [Text]) -> List<Entry> {
  children = model.under(folder).filter(item => item.path.size == folder.size + 1)
  children.sorted_by(item => item.path).map(item => {
    all = model.under(item.path)
    Entry {
      name: item.path[folder.size],
      kind: kind_of(item),
      size: size_of(all),
      blocks: blocks_of(all),
    }
  })
}
