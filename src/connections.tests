// Examples of what the running server reads from a connection, and of what makes it close one.
import server/scenarios
import ./samples { week }
import ./scenes { expect_last_reply, log_in, send, send_all, token_of, with_server }

with scenarios

test "carriage returns, tabs and other spellings of a number are accepted" {
  with_server(() => {
    send_all("payroll", ["OPEN {week}"])
    expect send("loose", "LOGIN {token_of("north")}\r") == "OK north"
    sections: List<Text> = [
      "BATCH {week} 007 ACME 1 .5 750\n1 0.50 750\nEND",
      "PAGE {week} 7 01 1 0.500 750\nW1 2027-01-04 09:00 .5 0750\nEND",
      "BRANCH {week} 1 1 0.5 750",
    ]

    send_all("loose", sections.map(text => text.replace(" ", "\t").replace("\n", "\r\n") + "\r"))
    expect send("loose", "STATUS\t{week}\tnorth\r") == "OK balanced\nBATCH 7 ACME 1 0.50 750\nEND"
  })
}

test "a section needs its run and its cover, and a bad one leaves the connection usable" {
  with_server(() => {
    cover = "BATCH 2027-01-10 7 ACME 1 8 100\n1 8 100\nEND"
    body = "W1 2027-01-04 09:00 8 100\nEND"
    expect send("north", cover) == "ERR no_such_run"
    expect send("payroll", "OPEN 2027-01-10") == "OK"
    expect send("payroll", cover) == "ERR forbidden"
    expect send("north", cover) == "OK"

    expect send("south", "PAGE 2027-01-10 7 1 1 8 100\n{body}") == "ERR no_such_batch"
    expect send("south", "DROP 2027-01-10 7") == "ERR no_such_batch"
    expect send("north", "PAGE 2027-01-10 7 2 1 8 100\n{body}") == "ERR no_such_page"
    expect send("north", "PAGE 2027-01-10 7\n{body}") == "ERR bad_arguments"
    expect send("north", "PAGE 2027-01-10 7 1 1 8 100\nDROP 2027-01-10 7\nEND") == "ERR bad_line 1"
    expect send("north", "PAGE 2027-01-10 7 1 1 8 100\n{body}") == "OK"
  })
}

test "a line that isn't a command closes the connection, and the lines after it aren't run" {
  with_server(() => {
    expect_last_reply("payroll", "HELLO\nOPEN 2027-01-10\n", "ERR unknown_command\n")
    log_in("payroll", "payroll")
    expect send("payroll", "OPEN 2027-01-10") == "OK"
  })
}

test "a second LOGIN isn't a command, and nor is one in small letters" {
  with_server(() => {
    send_all("payroll", ["OPEN {week}"])
    expect_last_reply("north", "LOGIN {token_of("payroll")}\n", "ERR unknown_command\n")
    log_in("again", "north")
    expect_last_reply("again", "status {week} north\n", "ERR unknown_command\n")
  })
}

test "a page that's too long closes the connection" {
  with_server(() => {
    lines = "W1 2027-01-04 09:00 8 100\n".repeat(501)
    expect_last_reply("north", "PAGE 2027-01-10 7 1 1 8 100\n{lines}END\n", "ERR too_long\n")
  })
}

test "a line of 257 bytes closes the connection, and so does a cover of 1,001 pages" {
  with_server(() => {
    send_all("payroll", ["OPEN {week}"])
    no_work = "BRANCH {week} 0 0 0 0"
    expect send("north", no_work.pad_end(256)) == "OK"
    expect_last_reply("north", "{no_work.pad_end(257)}\n", "ERR too_long\n")

    log_in("again", "north")
    entries = "0 0 0\n".repeat(1_001)
    expect_last_reply("again", "BATCH {week} 1 ACME 0 0 0\n{entries}END\n", "ERR too_long\n")
    expect send("payroll", "STATUS {week} north") == "OK balanced\nEND"
  })
}
