// Plays random days at the office against the real server, and compares each officer's files with a
// plain model that's written from the brief. The model keeps no counts, and shares no code.
import random
import tasks
import server/scenarios { TestClient }
import ./desk
import ./main { Office, open_files, open_office, play }
import ./officers
import ./people { id_of }
import ./intake

// Officers are numbered by the fixed order.
const officer_names: [Str] = ["Zoe", "Ann", "Bo"]

data ModelFile { officer: Int? = none, is_finished: Bool = false, declined: List<Int> = [] }

data Model {
  files: List<ModelFile> = [],
  available: List<Int> = [0, 1, 2],
  retired: List<Int> = [],
}

fn Model.count(self, officer: Int) -> Int { @files.count(file => file.officer == officer) }

// The positions of an officer's open files.
fn Model.open(self, officer: Int) -> List<Int> {
  positions = List.filled_by(@files.size, i => Int(i))
  positions.filter(i => @files[i].officer == officer and not @files[i].is_finished)
}

fn Model.deal_what_waits(edit self) {
  for i in 0..@files.size {
    if @files[i].officer is not none { continue }
    var best: Int? = none
    for officer in 0..officer_names.size {
      if not @available.has(officer) or @files[i].declined.has(officer) { continue }
      if best is not some(rival) or @count(officer) < @count(rival) { best = officer }
    }

    @files[i].officer = best
  }
}

fn Office.officer(self, number: Int) -> TestClient { [@zoe, @ann, @bo][number] }

// Does one thing at random, both at the office and in the model.
fn take_step(office: Office, edit model: Model, edit rng: random.Rng) {
  who = rng.below(officer_names.size)
  (name, open) = (officer_names[who], model.open(who))
  if model.retired.has(who) { return }

  match rng.below(60) {
    0..=14 => {
      batch = 1 + rng.below(3)
      office.register(model.files.size, model.files.size + batch - 1)
      model.files.grow_by(batch, ModelFile {})
    }
    15..=23 if not open.is_empty() => {
      i = open[rng.below(open.size)]
      office.officer(who).send(Server.desk.finish("HA-{i}"))
      model.files[i].is_finished = true
    }
    24..=40 if not open.is_empty() => {
      i = open[rng.below(open.size)]
      office.officer(who).send(Server.desk.step_aside("HA-{i}", "A friend"))
      model.files[i].officer = none
      model.files[i].declined.push(who)
    }
    41 => {
      office.sara.send(Server.officers.retire(id_of(office.sara, name), "Left"))
      for i in open { model.files[i].officer = none }
      model.available.retain(it => it != who)
      model.retired.push(who)
    }
    else => change_availability(office, edit model, who, is_alone: rng.below(2) == 0)
  }

  model.deal_what_waits()
}

fn change_availability(office: Office, edit model: Model, who: Int, is_alone: Bool) {
  if model.available.has(who) {
    office.mark_away([officer_names[who]])
    model.available.retain(it => it != who)
    return
  }

  away = [2, 1, 0].filter(it => not model.available.has(it) and not model.retired.has(it))
  back = away.filter(it => it == who or not is_alone)
  office.make_available(back.map(it => officer_names[it]))
  model.available.extend(back)
}

test "the office deals as the model does" with scenarios {
  set_time_limit(3m)
  seed = each(0..12)
  play(() => {
    office = open_office()
    var model = Model {}, rng = random.new(u64(seed))
    for _ in 0..60 {
      take_step(office, edit model, edit rng)
      for who in 0..officer_names.size {
        expect office.officer(who).send(Server.desk.mine()).count == model.count(who)
        expect open_files(office.officer(who)).sorted()
          == model.open(who).map(i => "HA-{i}").sorted()
      }
    }
  })
}

// The rules refuse a wrong deal with a 500, so every reply being 200 shows that there was none.
test "the whole office acts at once, and every file ends up with one officer" with scenarios {
  set_time_limit(2m)
  play(() => {
    office = open_office()
    office.register(1, 3)
    requests = [
      office.zoe.new_call(Server.desk.step_aside("HA-1", "My aunt")),
      office.ann.new_call(Server.desk.step_aside("HA-2", "My uncle")),
      office.bo.new_call(Server.desk.finish("HA-3")),
      office.cleo.new_call(Server.intake.register("HA-4\nHA-5")),
      office.sara.new_call(Server.officers.mark_away(id_of(office.sara, "Bo"), "Ill")),
    ]

    simulate(only: [], () => {
      expect tasks.map_index(requests.size, i => requests[i].send().status()).all(it => it == 200)
      (zoes, anns) = (open_files(office.zoe), open_files(office.ann))
      expect not zoes.has("HA-1") and not anns.has("HA-2")
      expect (zoes + anns + open_files(office.bo)).sorted() == ["HA-1", "HA-2", "HA-4", "HA-5"]
      expect office.counts().sum() == 5
    })
  })
}
