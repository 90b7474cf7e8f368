// Turns what a client sends into a request.
import time
import ./rejection { Rejection }
import ./state { Week }

pub type Request = open(Week)

// Returns the token in a connection's first line.
pub fn parse_login(line: [u8]) -> Str? {
  ["LOGIN", token] = (try line.utf8()).words().list() else return none
  token
}

pub fn parse(line: [u8]) -> Request {
  words = (line.utf8() else fail Rejection.unknown_command).words().list()
  request = match words.first() else "" {
    "OPEN" => parse_open(words[1..])
    else => fail Rejection.unknown_command
  }

  request else fail Rejection.bad_arguments
}

fn parse_open(words: [Str]) -> Request? {
  [week] = words else return none
  :open(try time.Date.parse(week))
}
