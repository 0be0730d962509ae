// A store that an earlier build saved, with every kind of line in its journal.
import bytes
import codec
import io
import server/scenarios { run_command }
import ../journal { Journal }
import ../main { printed, submit, with_empty_store }

const saved_script = """
  begin a by x; write p 1; write q 2; link p:s q; commit
  begin b by x at +1h; write p 3; withdraw q; unlink p:s; commit
  begin c by x at 2040-01-01T00:00:00Z; write r 4; commit
  begin d by x
    cancel c; move b to +2h; amend b replace p 3 => 5; amend b drop q; amend b write r 6
    replace p 1 => 7; link p:s p; confirm b over d on p:s
  commit
  """

const saved_head = `{"size":398,"checksum":3029965691}`
const saved_journal = """
  wbZtgioiKqeGMRMcGN8wAZ0s9W76ZoLkNyt74EFwQTGC5Dcre+BBcUEyguQ3K3tBc0FwQXFgQWFgQXjARrIeFeTcWolk
  BsG2bYIqIiqnhjETHBjfMAGdLPVu+maC5Dcre+BBcEEzguQ3K3vgQXHgguQ3K3tBc0Fw4GBBYmBBeMGnZhsApJPWHhXk
  3FqJZAbBtm2CKiIqp4YxExwY3zABnSz1bvpiguQ3K3vgQXJBNGBBY2BBeMGtQh4AoLxIENkHHhXk3FqJZAbBtm2CKiIq
  p4YxExwY3zABnSz1bvpkguQ3K3vgQXBBN4LkNyt7QXNBcEFwYoLkNyt74EFwoQLhPGRmQTFBN0FkZsF1mkFjwl8YQWLB
  p2YcAEgnrQHBJi6D5QUsTSBzguQ3K3vgQXBBYsL7JUEzQTXBJi6D5QUsTSBzguQ3K3vgQXFBYsApJMEmLoPlBSxNIHOC
  5Dcre+BBckFiwSTBQTbBlZ6E5QWRClU+LE2C5Dcre0FzQXDgQWRBYkF4wEayHhXk3FqJZAY=
  """

test "an earlier build's journal means the same, and would be saved as the same bytes"
    with scenarios {
  with_empty_store(() => {
    saved = codec.from_base64(saved_journal) else panic("the sample is base64")
    io.save("news/journal", saved)
    io.save("news/head", saved_head)

    events = Journal.open("news", :reader).events()
    expect events.flat_map(event => bytes.encode(event)) == saved
    expect submit(saved_script) == printed([
      "a: already committed as version 1",
      "b: already committed as version 2",
      "c: already committed as version 3",
      "d: already committed as version 4",
    ])
    expect run_command("read news") == printed(["p\n  | 5", "q\n  | 2", "r\n  | 6"])
  })
}
