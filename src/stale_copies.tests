// Examples of pages and covers that are overtaken while they arrive.
import tasks
import server/scenarios { set_disk_fault }
import ./samples { batch, cover, next_week, one_page_file, page, shift, w1_line, w2_line, week }
import ./scenes { begin, log_in, open_with_north, send, send_all, with_server }

with scenarios

test "an unfinished page doesn't replace its correction, but may repeat it" {
  with_server(() => {
    send_all("payroll", ["OPEN {week}"])
    [cover, original, declaration] = one_page_file([w1_line]) else panic("it has one page")
    correction = page(1, 1, [w2_line])
    send_all("north", [cover, declaration])
    for index, section in [original, correction, original] {
      log_in("stalled-{index}", "north")
      begin("stalled-{index}", section)
    }

    send_all("north", [correction])
    expect send("stalled-0", "END") == "ERR stale"
    expect send("stalled-1", "END") == "OK"
    expect send("payroll", "CUTOFF {week}").contains("RELEASED north")
    expect send("stalled-2", "END") == "ERR run_closed"
    expect send("stalled-0", "LINES {week} north")
      == "OK 1 8.00 12000\nLINE W2 2027-01-04 09:00 8.00 12000 ACME 1 1\nEND"
  })
}

test "a copy is the same however its numbers are spelled, but not with its lines in another order" {
  with_server(() => {
    send_all("payroll", ["OPEN {week}"])
    lines: List<Text> = [w1_line, w2_line]
    send_all("north", [one_page_file(lines)[0]])
    respelled = lines.map(line => line.replace(" 8 ", " 8.00 "))
    for name in ["respelled", "reordered"] { log_in(name, "north") }
    begin("respelled", page(1, 1, respelled))
    begin("reordered", page(1, 1, respelled.reversed()))

    send_all("north", [page(1, 1, lines)])
    expect send("respelled", "END") == "OK"
    expect send("reordered", "END") == "ERR stale"
  })
}

test "an unfinished cover doesn't bring back a batch that was dropped" {
  with_server(() => {
    send_all("payroll", ["OPEN {next_week}"])
    cover = one_page_file([w1_line], next_week)[0]
    send_all("north", [cover])
    begin("north", cover)

    log_in("other", "north")
    send_all("other", ["DROP {next_week} 1"])
    expect send("north", "END") == "ERR stale"
    expect send("north", "STATUS {next_week} north") == "OK unbalanced\nSEND BRANCH missing\nEND"
  })
}

test "over_quota comes before stale, and stale before resent" {
  with_server(() => {
    open_with_north()
    for name in ["page", "cover"] { log_in(name, "north") }
    many_pages = List.filled(1_000, List<Text>())
    begin("page", page(7, 1, [shift("A", 130)]))
    begin("cover", cover(7, many_pages))

    send_all("north", batch(7, [[shift("A", 100)]]) + batch(9, [[shift("A", 100)]]))
    for number in 11..=19 { send_all("north", [cover(number, many_pages)]) }
    expect send("cover", "END") == "ERR over_quota"
    expect send("page", "END") == "ERR stale"
    expect send("page", page(7, 1, [shift("A", 130)])) == "ERR resent 9"
  })
}

test "of two copies that have both begun and end at once, the one that's confirmed is kept" {
  with_server(() => {
    open_with_north()
    for i in 0..2 {
      log_in("north-{i}", "north")
      begin("north-{i}", page(7, 1, [shift("A", 101 + i)]))
    }

    replies = simulate(only: [], () => tasks.map_index(2, i => send("north-{i}", "END")))
    expect replies.sorted() == ["ERR stale", "OK"]
    kept = if replies[0] == "OK" { 1 } else { 2 }
    expect send("north", "STATUS {week} north").contains("differs 0 0.00 {kept}\n")
  })
}

test "a page that can't be saved makes no other stale, and one that was stale stays so" {
  with_server(() => {
    open_with_north()
    log_in("stalled", "north")
    begin("stalled", page(7, 1, [shift("A", 110)]))
    is_overtaken = each(false, true)
    if is_overtaken { send_all("north", [page(7, 1, [shift("A", 120)])]) }

    set_disk_fault(:full)
    expect send("north", page(7, 1, [shift("A", 130)])) == "ERR not_saved"
    set_disk_fault(:ok)
    expect send("stalled", "END") == if is_overtaken { "ERR stale" } else { "OK" }
  })
}
