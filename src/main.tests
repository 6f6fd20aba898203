// Starting and stopping the broker. Its other scenes are in scenes/, with a file for each rule.
import server/scenarios { checkpoint, send_sigterm, start, write_file }
import ./scenes/helpers {
  come_back, designers_file, displace_ann, expect_closed, like_ann, like_bo, moon_draft, send,
  sign_in, sun_draft, token_of, with_ann_and_bo, with_server,
}

with scenarios

test "a shutdown doesn't wait for an idle designer" {
  with_server(() => {
    sign_in("ann")
    since = checkpoint()
    send_sigterm()
    expect since.exit_codes() == [0]
    expect checkpoint().at - since.at < 1000
  })
}

test "a shutdown doesn't wait for the time to cut off a displaced connection that has hung up" {
  with_ann_and_bo(() => {
    displace_ann()
    since = checkpoint()
    send_sigterm()
    expect since.exit_codes() == [0]
    expect checkpoint().at - since.at < 1000
  })
}

test "a designer who leaves the designers file keeps their book, and hears of it on their return" {
  with_ann_and_bo(() => {
    expect send("ann", moon_draft) == "OK\n"
    expect send("bo", moon_draft) == "OK\nALIKE 1 {like_ann}"
    expect send("ann", "SEEN 1") == "ALIKE 1 {like_bo}OK\n"

    write_file("designers", designers_file(["ann", "cy"]))
    start([])
    expect_closed("bo again", "HELLO {token_of("bo")}\n", "bad_token")
    expect come_back("ann", "ann again") == ""
    expect send("ann again", "LIST") == "OK 1\n{like_bo}"
    expect send("ann again", sun_draft) == "OK\nAPART 2 bo looks\n"

    write_file("designers", designers_file(["ann", "bo", "cy"]))
    start([])
    expect come_back("bo", "bo later") == "ALIKE 1 {like_ann}APART 2 ann looks\n"
  })
}
