// Compares the server with a plain model of three valves and their releases, over generated steps.
import json
import server/scenarios { Reply, anonymous, power_loss, start }
import ../helpers { image_of }
import ../main { with_server }
import ./client {
  continue_flash, finish, is_refused, post, publish, register, release_cells, releases, start_flash,
  withdraw,
}

with scenarios

type Valve = one | two | three
type File = a | b
type Major = u32 where 1 <= it <= 3

type RolloutStep =
  | publish(File, Major)
  | withdraw(Major)
  | begin(Valve, File, Major)
  | install(Valve, File, Major)
  | finish(Valve)
  | replug(Valve)
  | continue_flash(Valve)
  | crash

// The valves and their releases as README.md describes them. An image is a file and a version.
data Rollout {
  published: Set<(File, Major)> = Set(),
  withdrawn: Set<Major> = Set(),
  installed: Map<Valve, (File, Major)> = Map(),
  flashing: Map<Valve, (File, Major)> = Map(),
  cut_off: Map<Valve, (File, Major)> = Map(),  // where a detach ended the latest flash
  latest_flash: Map<Valve, Int> = Map(),
}

fn Rollout.has_version(self, major: Major) -> Bool { @published.any(it => it.1 == major) }

fn Rollout.refusal(self, valve: Valve, image: (File, Major)) -> Text? {
  if @flashing.has(valve) { return "already_flashing" }
  if @published.is_empty() { return none }
  if not @published.has(image) { return "not_released" }
  if @withdrawn.has(image.1) { "withdrawn" } else { none }
}

// Expects `reply` to have started a flash of this image, unless there's a reason to refuse one.
fn Rollout.expect_start(edit self, reply: Reply, valve: Valve, image: (File, Major)) {
  if @refusal(valve, image) is some(code) {
    expect is_refused(reply, code)
    return
  }

  expect reply.status() == 201
  @flashing[valve] = image
  _ = @cut_off.swap_remove(valve)
  @latest_flash.increment(valve)
}

// Takes a step on both the model and the server. A file holds just its name.
fn Rollout.take_step(edit self, step: RolloutStep) {
  match step {
    :publish(file, major) => {
      status = publish("valve", file.name, "{major}.0.0").status()
      expect status == if @has_version(major) { 409 } else { 201 }
      if not @has_version(major) { @published.add((file, major)) }
    }
    :withdraw(major) => {
      expect withdraw("valve", "{major}.0.0").status()
        == if @has_version(major) { 200 } else { 404 }
      if @has_version(major) { @withdrawn.add(major) }
      published = copy @published
      @flashing.retain((_, image) => not (image.1 == major and published.has(image)))
    }
    :begin(valve, file, major) => @expect_start(
      start_flash(valve.name, image_of(file.name, "{major}.0.0")),
      valve,
      (file, major),
    )
    :install(valve, file, major) => {
      @take_step(:begin(valve, file, major))
      @take_step(:finish(valve))
    }
    :finish(valve) => {
      image = @flashing.swap_remove(valve) else return
      _ = finish(valve.name, image.0.name)
      @installed[valve] = image
    }
    :replug(valve) => {
      for action in ["detach", "attach"] { expect post(valve.name, action).status() == 200 }
      if @flashing.swap_remove(valve) is some(image) { @cut_off[valve] = image }
    }
    :continue_flash(valve) => {
      reply =
        continue_flash(valve.name, @latest_flash.get(valve) else panic("each has had a flash"))
      if @cut_off.get(valve) is some(image) {
        @expect_start(reply, valve, image)
      } else {
        expect is_refused(
          reply,
          if @flashing.has(valve) { "already_flashing" } else { "cannot_continue" },
        )
      }
    }
    :crash => {
      power_loss()
      start([])
    }
  }
}

fn Rollout.newest(self) -> Major? {
  if @published.is_empty() { return @installed.map((_, image) => image.1).max() }
  @published.map(it => it.1).filter(major => not @withdrawn.has(major)).max()
}

fn Rollout.standing(self, valve: Valve) -> Text {
  image = @installed.get(valve) else return "missing"
  if not @published.is_empty() and not @published.has(image) { return "unreleased" }
  if @withdrawn.has(image.1) { return "withdrawn" }
  if image.1 == @newest() { "up_to_date" } else { "old" }
}

fn Rollout.expect_server_agrees(self) {
  newest = @newest().map(major => json.quote("{major}.0.0")) else "null"
  expect releases("valve").json_at("target") == if @published.is_empty() { "null" } else { newest }

  list = anonymous().get("/api/devices")
  for at, valve in Valve.all.sorted_by(it => it.name) {
    expect list.text_at("devices.{at}.standing") == @standing(valve)
    expect list.json_at("devices.{at}.newest") == newest
    expect (list.text_at("devices.{at}.device.status") == "flashing") == @flashing.has(valve)
  }

  for image in @published {
    counts = [@installed.count((_, it) => it == image), @flashing.count((_, it) => it == image)]
    expect release_cells("valve", "{image.1}.0.0")[5..] == counts.map(count => "{count}")
  }
}

test "a rollout agrees with a plain model" (steps: List<RolloutStep>) {
  set_time_limit(120s)
  with_server(() => {
    for valve in Valve.all { _ = register(valve.name) }
    var rollout = Rollout {}

    // Start with images from before any release, so that even a short run has some to judge.
    opening: List<RolloutStep> = [:install(:one, :a, 1), :begin(:two, :a, 2), :begin(:three, :b, 2)]
    for step in opening + steps {
      rollout.take_step(step)
      rollout.expect_server_agrees()
    }

    // Few runs would draw both of these steps after a release.
    for valve in Valve.all {
      for step in [RolloutStep.replug(valve), :continue_flash(valve)] { rollout.take_step(step) }
    }

    rollout.expect_server_agrees()
  })
}
