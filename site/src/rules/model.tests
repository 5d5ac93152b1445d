// Any replies to any questions, sent to the handset, to a gateway and to a slow model of the rules.
import ./design { Design }
import ./findings
import ./fixtures { picking }
import ./journey { Pace, all_journeys }
import ./outline { Content, Outline, main_menu }
import ./paging { Format }
import ./phrase { Insert }
import ./plain_gateway { Call, exported_file }
import ./question { Question }
import ./recall { text_after }
import ./session
import ./words { Language, Words }

type Length = Int where 1 <= it <= 3
type Extra = Int where 1 <= it <= 7
type Width = Int where 0 <= it <= 30
type Widths = List<(Width, Width)> where 1 <= it.size <= 5
type Asked = digits(fewest: Length, extra: Extra, is_amount: Bool) | pick(Widths) | confirm
type Questions = List<Asked> where it.size <= 3

const limit = 150
const value = "Nyambura"

fn label(widths: (Width, Width), number: Int, language: Language) -> Text {
  if language == :english {
    "E{number}{"e".repeat(widths.0)}"
  } else {
    "\{v}{number}{"s".repeat(widths.1)}"
  }
}

// Each question's words repeat the answer before it, and the last message repeats them all.
// A second question of another kind has Amount of money left on, which should do nothing.
fn content_of(questions: Questions) -> Content {
  var content = Content { label: Words("Pay", "Lipa") }, previous = "", message = "Done"
  for at, asked in questions {
    prompt = Words("Q{at} {previous}?", "Q{at} {previous}?")
    content.questions.push(match asked {
      :digits(fewest, extra, is_amount) => Question {
        prompt,
        name: "a{at}",
        fewest,
        usual: fewest,
        most: fewest + extra - 1,
        is_amount,
      }
      :pick(widths) => Question {
        ..picking(
          prompt,
          List.filled_by(
            widths.size,
            row => Words(
              label(widths[row], row + 1, :english),
              label(widths[row], row + 1, :swahili),
            ),
          ),
        ),
        name: "a{at}",
        is_amount: at == 1,
      }
      :confirm => Question { prompt, kind: :confirm, is_amount: at == 1 }
    })

    previous = if asked is :confirm { "" } else { "\{a{at}}" }
    message.add("/{previous}")
  }

  content.message = Words(message, message)
  content
}

// Both services use the same names.
fn design_of(services: [Questions]) -> Design {
  var outline = Outline(Words("Menu", "Menu"))
  for questions in services { _ = outline.add(main_menu, :service, content_of(questions)) }
  Design {
    outline,
    format: Format { limit, inserts: [Insert { name: "v", typical: "Jo", longest: value }] },
  }
}

// The model knows the questions, and reads only whether there's a More from the screen.
data Model {
  service: Int? = none,
  given: List<Text> = [],
  pages_turned: Int = 0,
  is_cancelled: Bool = false,
}

fn Model.send(edit self, services: [Questions], digits: Str, sees_more: Bool) -> Bool {
  some(service) = @service else {
    @service = if digits is "1" | "2" { digits.to_int().map(number => number - 1) } else { none }
    return @service is not none
  }

  asked = services[service].get(@given.size) else return false
  if @is_cancelled or digits.has(',') { return false }
  if digits == "0" {
    if @pages_turned > 0 { @pages_turned -= 1 } else if @given.pop() is none { @service = none }
    return true
  }

  match asked {
    :digits(fewest, extra, _) => if not (fewest <= digits.size < fewest + extra) { return false }
    :pick(_) if digits == "98" and sees_more => {
      @pages_turned += 1
      return true
    }
    :pick(widths) => if not ["1", "2", "3", "4", "5"][..widths.size].has(digits) { return false }
    :confirm => if digits != "1" {
      @is_cancelled = digits == "2"
      return @is_cancelled
    }
  }

  @given.push(digits)
  @pages_turned = 0
  true
}

fn in_thousands(number: Int) -> Text {
  if number < 1000 { return "{number}" }
  "{in_thousands(number / 1000)},{(number % 1000).zero_pad(3)}"
}

fn Model.heading(self, services: [Questions], language: Language) -> Text {
  questions = services[@service else return "Menu"]
  if @is_cancelled {
    return if language == :english { "Cancelled." } else { "Imeghairiwa." }
  }

  var repeated = List<Text>()
  for at, digits in @given {
    repeated.push(match questions[at] {
      :digits(_, _, false) => digits
      :digits(_, _, true) => in_thousands(digits.to_int() else panic("it was a few digits"))
      :pick(widths) => {
        number = digits.to_int() else panic("it was an option's number")
        label(widths[number - 1], number, language).replace(`{v}`, value)
      }
      :confirm => ""
    })
  }

  if @given.size == questions.size { return (["Done"] + repeated).join("/") }
  "Q{@given.size} {repeated.last() else ""}?"
}

table Reply | digits: Str {
  one       | "1"
  two       | "2"
  three     | "3"
  five      | "5"
  back      | "0"
  more      | "98"
  padded    | "01"
  hundred   | "100"
  long      | "12345"
  zeros     | "000"
  thousand  | "001000"
  million   | "1234567"
  comma     | "1,000"
}

test "the handset and a gateway take the same replies as the model, and show the same answers" (
  first: Questions,
  second: Questions,
  replies: List<Reply>,
) {
  set_time_limit(120s)
  services = [first, second]
  design = design_of(services)
  plan = design.plan()
  file = exported_file(design)
  values = Map.of(["v"], name => (Text(name), Text(value)))
  var model = Model {}, call = Call { at: file.start }, taken = List<Text>()
  for reply in [Reply.one] + replies {
    sees_more = call.text(file, values, :english).contains("\n98. More")
    is_taken = model.send(services, reply.digits, sees_more)
    expect call.send(file, reply.digits) == is_taken
    expect (session.follow(plan, taken + [reply.digits]) is not none) == is_taken
    if is_taken { taken.push(reply.digits) }

    for language in Language.all {
      text = call.text(file, values, language)
      expect text_after(plan, taken, language, :longest) == text and text.char_count() <= limit
      expect text.cut('\n').0 == model.heading(services, language)
    }

    // Dial again, so that the rest of the replies aren't all refused.
    if not call.text(file, values, :english).has('\n') and reply != :one {
      (model, call, taken) = (Model {}, Call { at: file.start }, [])
    }
  }
}

// What a gateway would keep for each question of this service, if it got the longest answers.
fn longest_kept(questions: Questions) -> Map<Text, plain_gateway.PlainLabel> {
  var kept = Map<Text, plain_gateway.PlainLabel>()
  for at, asked in questions {
    (english, swahili) = match asked {
      :digits(fewest, extra, is_amount) => {
        most = fewest + extra - 1
        length = if is_amount { in_thousands(10.pow(most) - 1).size } else { most }
        (length, length)
      }
      :pick(widths) =>
        (2 + (widths.map(it => it.0).max() else 0), 9 + (widths.map(it => it.1).max() else 0))
      :confirm => continue
    }

    kept["a{at}"] = plain_gateway.PlainLabel {
      english: "x".repeat(english),
      swahili: "x".repeat(swahili),
    }
  }

  kept
}

test "a journey takes each last option and says Yes, and is timed with the longest answers" (
  questions: Questions,
) {
  design = design_of([questions])
  expect findings.review(design, design.plan(), []) == []
  file = exported_file(design)
  values = Map.of(["v"], name => (Text(name), Text(value)))
  pace = Pace { seconds_a_screen: 5, seconds_a_key: 3, characters_a_second: 1 }
  journey = all_journeys(design.plan())[0]
  for language in Language.all {
    var call = Call { at: file.start }, sent = List<Text>(), seconds = 5
    for asked in [Asked.confirm] + questions {
      wanted = match asked {
        :digits(fewest, _, _) => Text("123".first_chars(fewest))
        :pick(widths) => "{widths.size}"
        :confirm => "1"
      }

      loop {
        lines = Call { ..call, kept: longest_kept(questions) }.text(file, values, language)
          .lines()
          .map(it => Text(it))
        is_passed = asked is :pick(_) and not lines.any(line => line.starts_with("{wanted}. "))
        digits = if is_passed { Text("98") } else { wanted }
        last = lines.find_where(line => line.starts_with("{digits}. ")) else (lines.size - 1)
        seconds += 5 + 3 * (digits.size + 1) + lines[..last + 1].join("\n").char_count()
        expect call.send(file, digits)
        sent.push(digits)
        if not is_passed { break }
      }
    }

    expect call.text(file, values, language).starts_with("Done")
    expect journey.steps.map(step => step.reply) == sent
      and journey.seconds(language, pace) == seconds
  }
}
