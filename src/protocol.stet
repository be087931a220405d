// Reads the lines that a delegation or the mediator sends. README.md describes them.
import ./limits/packages { Package, Packages }
import ./news { Message }
import ./refusal { Refusal }
import ./terms { Days, Name, Share, Terms, Tonnes }

pub type Query = status | show(room: Size)

pub type Command =
  | submit(Packages)
  | say(room: Size, Message)
  | accept(room: Size, draft: Size)
  | amend(room: Size, draft: Size, Terms)
  | aside(room: Size, left_out: List<Name>)
  | leave(room: Size)
  | withdraw

pub type Request = query(Query) | command(Command) | quit

pub type MediatorRequest = roll | call(round: Size) | treaties | adjourn | quit

// A connection's first line. `heard` is the number of the last news that the client already has.
pub data Hello { token: Text, heard: Size }

// This leaves room in a line for the rest of a `hello`.
pub const max_token_size = 4_000

// Returns whether a `hello` can carry this token.
pub fn is_token(token: Str) -> Bool {
  token.size <= max_token_size and not token.bytes.any(byte => byte.is_space())
}

pub fn parse_hello(line: [u8]) -> Hello {
  text = line.utf8() else fail Refusal.bad_token
  match text.words().list() {
    ["hello", token] => Hello { token, heard: 0 }
    ["hello", token, heard] => Hello { token, heard: parse_number(heard) }
    else => fail Refusal.bad_token
  }
}

pub fn parse_request(line: [u8]) -> Request {
  text = line.utf8() else fail Refusal.unknown_command
  (verb, rest) = split_first_word(text)
  match verb {
    "status" => without_arguments(rest, :query(:status))
    "show" => :query(:show(parse_number(rest)))
    "submit" => :command(:submit(parse_packages(rest)))
    "say" => :command(parse_say(rest))
    "accept" => :command(parse_accept(rest))
    "amend" => :command(parse_amend(rest))
    "aside" => :command(parse_aside(rest))
    "leave" => :command(:leave(parse_number(rest)))
    "withdraw" => without_arguments(rest, :command(:withdraw))
    "quit" => without_arguments(rest, :quit)
    else => fail Refusal.unknown_command
  }
}

pub fn parse_mediator_request(line: [u8]) -> MediatorRequest {
  text = line.utf8() else fail Refusal.unknown_command
  (verb, rest) = split_first_word(text)
  match verb {
    "roll" => without_arguments(rest, :roll)
    "call" => :call(parse_number(rest))
    "treaties" => without_arguments(rest, :treaties)
    "adjourn" => without_arguments(rest, :adjourn)
    "quit" => without_arguments(rest, :quit)
    else => fail Refusal.unknown_command
  }
}

fn split_first_word(text: Str) -> (Str, Str) {
  (word, rest) = text.trim().cut(' ')
  (word, (rest else "").trim())
}

fn without_arguments<R>(rest: Str, take request: R) -> R {
  if not rest.is_empty() { fail Refusal.bad_syntax }
  request
}

fn parse_say(text: Str) -> Command {
  (room, message) = split_first_word(text)
  :say(parse_number(room), Message.of(message) else fail Refusal.bad_message)
}

fn parse_accept(text: Str) -> Command {
  [room, "draft", draft] = text.words().list() else fail Refusal.bad_syntax
  :accept(parse_number(room), parse_number(draft))
}

fn parse_amend(text: Str) -> Command {
  (head, shares) = text.cut_text(" shares ")
  [room, "draft", draft, "catch", total_catch, "season", season] =
    head.words().list() else fail Refusal.bad_syntax
  terms = Terms(parse_tonnes(total_catch), parse_days(season), parse_shares(shares else ""))
  :amend(parse_number(room), parse_number(draft), terms)
}

// Returns them in the order of their names, as a room's text has them.
fn parse_shares(text: Str) -> List<Share> {
  var shares = List<Share>()
  for word in text.words() {
    (holder, some(tonnes)) = word.cut('=') else fail Refusal.bad_syntax
    shares.push(Share { holder: parse_name(holder), tonnes: parse_tonnes(tonnes) })
  }

  shares.sorted_by(share => share.holder[..])
}

fn parse_aside(text: Str) -> Command {
  words = text.words().list()
  [room, "without", _, ..] = words else fail Refusal.bad_syntax
  :aside(parse_number(room), words[2..].map(parse_name))
}

fn parse_packages(text: Str) -> Packages {
  var parsed = List<Package>()
  for part in text.split(';') { parsed.push(parse_package(part)) }
  Packages.of(parsed) else fail Refusal.too_many_packages
}

fn parse_package(text: Str) -> Package {
  ["catch", total_catch, "season", season, "share", share] =
    text.words().list() else fail Refusal.bad_syntax
  (min_catch, max_catch) = range_ends(total_catch)
  (min_season, max_season) = range_ends(season)
  Package(
    (parse_tonnes(min_catch), parse_tonnes(max_catch)),
    (parse_days(min_season), parse_days(max_season)),
    parse_tonnes(share),
  )
}

// A range is written as "60-90", or as "60" if it has just one value.
fn range_ends(word: Str) -> (Str, Str) {
  (low, high) = word.cut('-')
  (low, high else low)
}

fn parse_name(word: Str) -> Name { Name.of(word) else fail Refusal.bad_syntax }

fn parse_tonnes(word: Str) -> Tonnes { Tonnes.of(parse_number(word)) else fail Refusal.bad_syntax }

fn parse_days(word: Str) -> Days { Days.of(parse_number(word)) else fail Refusal.bad_syntax }

fn parse_number(word: Str) -> Size {
  digits = word.parse_digits(10) else fail Refusal.bad_syntax
  Size.of(digits) else fail Refusal.bad_syntax
}
