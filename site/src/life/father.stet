// A father, with his burrow and his nest. In each tick he chooses a duty afresh, and gets on with
// it.
import shading { abs, mix, saturate, sin }
import ../rules/brood { Brood, EggCount }
import ../rules/chamber { in_mouthfuls, least_pocket }
import ../rules/clock { second, tick }
import ../rules/duty { Duty, Senses, expected_need, oxygen_to_court }
import ../rules/memory { Memory }
import ../rules/nest { Nest }
import ./body { Body, Expression }
import ./burrow { Burrow, Route }
import ./conduct
import ./flats { Flats }

// He burns one unit of food in a tick, and swallows `bite` of them while he grazes.
pub const full_belly = 150 * second
const bite = 9

pub type Belly = Int where 0 <= it <= full_belly

const gulp_ticks = second / 2
const chewing_ticks = second
const fright_ticks = 4 * second
const hiding_depth: F32 = 17
const walking_speed: F32 = 13
const swimming_speed: F32 = 50

// He faces an intruder from this far away.
const standoff: F32 = 12

// He grazes no farther than this from his door, and not where the algae are thinner than this.
const pasture_reach = 15
const bare: F32 = 0.08

// The ticks that he has spent on each of his three jobs, since his door last opened.
pub data Timesheet { feeding: Size = 0, defending: Size = 0, stocking: Size = 0 }

// A worm that lies at his door. `chewed` counts his unbroken ticks at it.
pub data Worm { chewed: Size = 0 }

// `gulp` counts the ticks for which he has been filling his mouth, and `pasture` is where he means
// to graze. `swell` is the size of his pocket as it looks, in mouthfuls, which lags a little.
pub type Father {
  pub readonly name: Text,
  pub readonly burrow: Burrow,
  pub readonly nest: Nest,
  pub readonly memory: Memory,
  pub readonly belly: Belly,
  pub readonly body: Body,
  pub readonly duty: Duty = :rest,
  pub readonly timesheet: Timesheet = Timesheet {},
  pub readonly swell: F32 = 0,
  pub readonly gulp: Size = 0,
  pub readonly fright: Size = 0,
  pub readonly worm: Worm? = none,
  pasture: F32? = none,
  ticks: Size = 0,
}
  // No worm lies under the sea, and each one is gone within a second of chewing.
  claim if @worm is some(worm) { not @is_shut_in() and worm.chewed < second }
  claim every pub method except [receive_worm] { conduct.gets_no_worm_for_free(old self, self) }
  claim every pub method {
    conduct.is_proper(old self, self) and conduct.rides_out_the_tide(old self, self)
  }
  claim every pub method { conduct.air_lasts_as_foretold(old self, self) }
  claim every pub method except [suffer_leak] { conduct.keeps_air_in(old self, self) }
  claim every pub method except [step, suffer_leak, receive_eggs] {
    conduct.is_untouched(old self, self)
  }

pub fn Father.new(name: Str, burrow: Burrow, nest: Nest, memory: Memory, belly: Belly) -> Father {
  claim result.gulp == 0 and not result.has_worm() and identical(result.nest, nest)

  swell = in_mouthfuls(nest.chamber.air())
  Father { name, burrow, nest, memory, belly, body: Body { x: burrow.porch() }, swell }
}

pub fn Father.need(self) -> Size { expected_need(@nest.brood, @memory) }

// The store that he's working toward. With no eggs to need any, he stocks up so that he can court.
pub fn Father.oxygen_goal(self) -> Size {
  if @nest.brood.eggs > 0 { @need() } else { oxygen_to_court(@memory) }
}

// Whether the sea was over his door in his latest tick.
pub fn Father.is_shut_in(self) -> Bool { @memory.shut_for > 0 }

pub fn Father.has_mouthful(self) -> Bool { @gulp >= gulp_ticks }

// Returns false if she lays nothing, because his nursery isn't ready for a clutch of this size.
pub fn Father.receive_eggs(edit self, eggs: EggCount) -> Bool {
  claim result
    == (old @nest.brood.eggs == 0
      and old @nest.chamber.air() >= least_pocket
      and old @nest.chamber.oxygen >= expected_need(Brood { eggs }, old @memory))

  // New eggs begin from nothing, and otherwise he's left as he was.
  claim if result { @nest.brood == Brood { eggs, age: 0 } } else { identical(self, old self) }

  // She brings him nothing but eggs.
  claim conduct.has_at_most_received_eggs(old self, self)

  if @nest.chamber.oxygen < expected_need(Brood { eggs }, @memory) { return false }
  @nest.lay(eggs)
}

// On the surface, a fright costs him whatever is in his mouth. Deep in his burrow he hardly
// notices.
pub fn Father.startle(edit self) {
  claim if old @body.is_on_surface() { @gulp == 0 and @fright > 0 }

  if @body.inside > hiding_depth { return }
  (@fright, @gulp) = (fright_ticks, 0)
  @body.leap(4)
}

pub fn Father.has_worm(self) -> Bool { @worm is not none }

pub fn Father.chewed(self) -> Size { @worm?.chewed else 0 }

pub fn Father.can_receive_worm(self) -> Bool { not @has_worm() and not @is_shut_in() }

// He differs at most in whether he has a worm, so one that he has just been given is whole.
pub spec fn Father.is_same_but_for_worm(self, was: Father) -> Bool {
  identical(self, Father { ..was, worm: @worm }) and @chewed() == was.chewed()
}

pub fn Father.receive_worm(edit self) {
  claim @is_same_but_for_worm(old self) and @has_worm() == not old @is_shut_in()

  if @can_receive_worm() { @worm = Worm {} }
}

pub fn Father.suffer_leak(edit self, amount: Size) {
  proved require not @is_shut_in()
  claim conduct.has_at_most_leaked(old self, self)
  claim @nest.chamber.oxygen >= old @nest.chamber.oxygen - amount

  @nest.leak(amount)
}

pub fn Father.is_confronting(self, x: F32) -> Bool {
  @duty == :defend and @body.is_on_surface() and abs(x - @body.x) < standoff + 2
}

// `intruder` is the x of a crab that's at his door.
pub fn Father.step(edit self, edit ground: Flats, sea_level: F32, intruder: F32? = none) {
  // Each of these says more of a tick than Father claims of every method.
  claim conduct.remembers_the_tide(old self, self, old @burrow.is_covered(ground, sea_level))
  claim conduct.chooses_rightly(old self, self, intruder is not none)
  claim conduct.takes_nothing_from_the_sea(old self, self, ground, sea_level)
  claim conduct.eggs_ripen_with_each_breath(old self, self)
  claim conduct.keeps_air_until_he_floods(old self, self)
  claim conduct.flood_goes_on(old self, self)
  claim conduct.eats_his_worm_whole(old self, self)

  // Grazing moves no mud.
  claim identical(ground.mud, old ground.mud)

  is_door_covered = @burrow.is_covered(ground, sea_level)
  if is_door_covered { @worm = none }
  @duty = duty.choose(@nest, @memory, @senses(is_door_covered, intruder))
  route = @burrow.route(ground)
  var is_at_worm = false
  match @duty {
    :flood => if @go_to_nursery(route) { @nest.begin_flood() }
    :shelter => _ = @go_to_nursery(route)
    :hide => @body.go_in(route, hiding_depth, swimming_speed)
    :defend => @defend(intruder else @burrow.x)
    :carry_air => @carry_air(route, @dry_doorstep(ground, sea_level))
    :eat_worm => is_at_worm = @go_to_worm(@dry_doorstep(ground, sea_level))
    :feed => @feed(edit ground, sea_level)
    :court => @court()
    :rest => @keep_watch()
  }

  @chew(is_at_worm)
  @note_time(is_door_covered)
  @memory.observe(is_door_covered)
  @nest.step()
  @belly = max(@belly - 1, 0)
  @body.settle(@expression())
  @swell = mix(@swell, in_mouthfuls(@nest.chamber.air()), 5 * tick)
}

fn Father.senses(self, is_door_covered: Bool, intruder: F32?) -> Senses {
  // Once he has begun a meal, he goes on until he's nearly full.
  appetite = if @duty == :feed { full_belly * 95 / 100 } else { full_belly * 70 / 100 }
  Senses {
    is_door_covered,
    is_frightened: @fright > 0,
    sees_intruder: intruder is not none and @body.is_on_surface(),
    has_worm: @has_worm(),
    is_hungry: @belly < appetite,
  }
}

// Hunger slows him, but never stops him.
fn Father.vigor(self) -> F32 {
  claim 0.75 <= result <= 1
  claim (result < 1) == (@belly < full_belly / 4)
  claim if @belly == 0 { result == 0.75 }

  mix(0.75, 1, saturate(F32(@belly) / F32(full_belly / 4)))
}

// Returns true once he's under the dome, where he lets go of any air that he has brought.
fn Father.go_to_nursery(edit self, route: Route) -> Bool {
  if not @body.go_in(route, route.length() + 1, swimming_speed * @vigor()) { return false }
  if @has_mouthful() { @nest.deliver_mouthful() }
  @gulp = 0
  true
}

// On a slope, the sea can be over his porch while his door is still open.
fn Father.dry_doorstep(self, ground: Flats, sea_level: F32) -> F32 {
  if sea_level > ground.height_at(@burrow.porch()) { @burrow.x } else { @burrow.porch() }
}

fn Father.carry_air(edit self, route: Route, gulping_place: F32) {
  if @has_mouthful() {
    _ = @go_to_nursery(route)
  } else if @come_out() and @body.walk_to(gulping_place, 1.6 * walking_speed * @vigor()) {
    @gulp += 1
  }
}

// Returns true once he's on the surface. His mouth is free for other work by then.
fn Father.come_out(edit self) -> Bool {
  if @duty != :carry_air { @gulp = 0 }
  @body.go_out(swimming_speed * @vigor())
}

// He drops whatever is in his mouth, and lunges with his sail up.
fn Father.defend(edit self, intruder: F32) {
  @gulp = 0
  if abs(intruder - @body.x) > standoff {
    @body.walk_to(intruder, 2 * walking_speed * @vigor())
  } else if @ticks % 40 == 0 {
    @body.leap(1.5)
  }

  @body.face(intruder)
}

// Returns true once he's standing at it, and facing it.
fn Father.go_to_worm(edit self, eating_place: F32) -> Bool {
  has_arrived = @come_out() and @body.walk_to(eating_place, 1.6 * walking_speed * @vigor())
  if not has_arrived or @body.lift > 0 { return false }
  @body.face(@burrow.x)
  true
}

// After any tick that he doesn't spend at his worm, he has to begin it again.
fn Father.chew(edit self, is_at_worm: Bool) {
  edit worm = @worm else return
  worm.chewed = if is_at_worm { worm.chewed + 1 } else { 0 }
  if worm.chewed < chewing_ticks { return }
  @worm = none
  @belly = min(@belly + full_belly / 2, full_belly)
}

fn Father.feed(edit self, edit ground: Flats, sea_level: F32) {
  if not @come_out() { return }
  spot = @pasture else {
    @pasture = @best_pasture(ground, sea_level)
    return
  }

  if sea_level > ground.height_at(spot) {
    @pasture = none
    return
  }

  if not @body.walk_to(spot, walking_speed * @vigor()) { return }
  if ground.algae_at(spot) < bare {
    @pasture = none
    return
  }

  ground.graze(spot)
  @belly = min(@belly + bite, full_belly)
}

// The richest dry patch that isn't far to walk to.
fn Father.best_pasture(self, ground: Flats, sea_level: F32) -> F32? {
  List
    .filled_by(2 * pasture_reach + 1, k => @burrow.x + F32(k - pasture_reach))
    .filter(x => ground.algae_at(x) > 2 * bare and ground.height_at(x) > sea_level)
    .max_by(x => ground.algae_at(x) - abs(x - @body.x) * 0.015)
}

fn Father.court(edit self) {
  if @come_out() and @body.walk_to(@burrow.x + 7, walking_speed) and @ticks % 100 == 0 {
    @body.leap(12)
  }
}

// He stands by his door, and looks one way and then the other.
fn Father.keep_watch(edit self) {
  if @come_out() and @body.walk_to(@burrow.porch(), walking_speed) {
    @body.face(@body.x + sin(F32(@ticks % 6000) * tick * 0.9 + @burrow.x))
  }
}

fn Father.note_time(edit self, is_door_covered: Bool) {
  @ticks += 1
  @fright = max(@fright - 1, 0)
  if not is_door_covered and @is_shut_in() { @timesheet = Timesheet {} }
  match @duty {
    :feed | :eat_worm => @timesheet.feeding += 1
    :defend => @timesheet.defending += 1
    :carry_air => @timesheet.stocking += 1
    else => {}
  }
}

fn Father.expression(self) -> Expression {
  if @has_mouthful() { return Expression { cheeks: 1 } }
  if not @body.is_on_surface() {
    return Expression { gape: if @duty == :flood { 0.6 } else { 0 } }
  }

  match @duty {
    :carry_air if @gulp > 0 => Expression { gape: 1, cheeks: 0.5, nod: -1 }
    :feed if @pasture == @body.x => Expression {
      gape: 0.3,
      nod: 0.7 + 0.4 * sin(F32(@ticks % 600) * 0.22),
    }
    :eat_worm if @chewed() > 0 => Expression {
      fin: 1,
      gape: 0.5 + 0.5 * sin(F32(@chewed()) * 0.4),
      nod: 0.8,
    }
    :defend => Expression { fin: 1, gape: 1, nod: -0.5 }
    :court => Expression { fin: 1, nod: -0.4 }
    else => Expression { fin: 0.45 }
  }
}
