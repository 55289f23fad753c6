// A tune as the part of an address that follows the `#`.
//
// Between `opening` and `closing`, in base64, come a byte for the number of steps, a byte each for
// every step's speed, force and blows, and then the name. Links that have been sent have to go on
// opening, so another format would need another `opening`.
import codec
import ./setting { Force, Setting, Speed }
import ./tune { Blows, Name, Step, Tune, most_steps }

const opening = "tune="

// Base64 has no dot, so a link that's cut short never ends with this.
const closing = ".tea"

pub fn write(tune: Tune) -> Text { opening + codec.base64_url(pack(tune)) + closing }

// Gives none if the tune is cut short, malformed, empty or past a limit.
pub fn read(fragment: Str) -> Tune? {
  rest = try fragment.strip_prefix(opening)
  packed = try rest.strip_suffix(closing)
  unpack(try codec.from_base64_exact(packed, codec.base64_url_safe))
}

pub proof fn a_link_gives_back_its_tune(sent: Tune) {
  claim read(write(sent)) == if sent.steps.is_empty() { none } else { some(sent) }
}

pub proof fn a_cut_link_gives_nothing(sent: Tune, cut: Str) {
  require cut.size < write(sent).size, write(sent).starts_with(cut)
  claim read(cut) is none
}

spec fn is_step_at(bytes: [u8], i: Int, step: Step) -> Bool {
  bytes[1 + 3 * i] == step.setting.speed
    and bytes[2 + 3 * i] == step.setting.force
    and bytes[3 + 3 * i] == step.blows
}

spec fn holds(bytes: [u8], tune: Tune) -> Bool {
  count = tune.steps.size
  bytes.size >= 1 + 3 * count
    and bytes[0] == count
    and bytes[1 + 3 * count..] == tune.name.bytes
    and every i in 0..count { is_step_at(bytes, i, tune.steps[i]) }
}

fn pack(tune: Tune) -> List<u8> {
  claim holds(result, tune)

  var bytes: List<u8> = [u8(tune.steps.size)]
  for step in tune.steps {
    bytes.extend([u8(step.setting.speed), u8(step.setting.force), u8(step.blows)])
  }

  bytes.extend(tune.name)
  bytes
}

fn unpack(bytes: [u8]) -> Tune? {
  claim if result is some(found) { holds(bytes, found) and not found.steps.is_empty() }
  claim every sent: Tune {
    if holds(bytes, sent) and not sent.steps.is_empty() { result is not none }
  }

  count = Int(try bytes.first())
  if not (1 <= count <= most_steps) or bytes.size < 1 + 3 * count { return none }
  var steps = List<Step>()
  for i in 0..count {
    at = 1 + 3 * i
    chosen = Setting { speed: try Speed.of(bytes[at]), force: try Force.of(bytes[at + 1]) }
    steps.push(Step { setting: chosen, blows: try Blows.of(bytes[at + 2]) })
  }

  name = try bytes[1 + 3 * count..].utf8()
  Tune { name: try Name.of(name), steps }
}
