// A draft is confirmed and announced only once it's saved. resending.tests tries every other fault.
import server/scenarios { close, power_loss, set_disk_fault, start, wait, write_bytes }
import ./helpers {
  come_back, expect_closed, moon_draft, receive, send, sign_in, token_of, with_ann_and_bo,
  with_server,
}

with scenarios

test "a draft that can't be saved isn't confirmed, and resembles nothing" {
  with_server(() => {
    sign_in("ann")
    set_disk_fault(:full)
    expect_closed("ann", "{moon_draft}\n", "down")

    set_disk_fault(:ok)
    sign_in("bo")
    expect send("bo", moon_draft) == "OK\n"
    expect send("bo", "LIST") == "OK 0\n"
  })
}

test "confirmed drafts survive a power failure, even if the disk is then full" {
  with_server(() => {
    for designer in ["ann", "bo"] {
      sign_in(designer)
      _ = send(designer, moon_draft)
    }

    power_loss()
    set_disk_fault(each(:ok, :full))
    start([])
    _ = send("later", "HELLO {token_of("ann")}")
    expect send("later", "LIST") == "OK 1\nbo 2027-09-14 palette,layout 0\n"
  })
}

test "a draft whose designer hangs up during a slow save is announced once it's saved" {
  with_ann_and_bo(() => {
    _ = send("ann", moon_draft)
    set_disk_fault(:slow(5s))
    expect write_bytes("bo", "{moon_draft}\n", 1s).bytes() == ""
    close("bo")
    expect send("ann", "LIST") == "OK 0\n"

    wait(10s)
    expect receive("ann") == "ALIKE 1 bo 2027-09-14 palette,layout 0\n"
    expect send("ann", "LIST") == "OK 1\nbo 2027-09-14 palette,layout 0\n"
    expect come_back("bo", "bo again") == "ALIKE 1 ann 2027-09-14 palette,layout 0\n"
  })
}
