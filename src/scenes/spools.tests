// Colors, LOAD and the swaps of one job. orders.tests has those of a whole order.
import server/scenarios { write_bytes }
import ./helpers { ask, gold_row, no_job, set_up, three_colors, two_lines, with_server }

with scenarios

test "PLAN swaps spools when there are more colors than needles" {
  with_server(() => {
    set_up("gold -", three_colors)
    expect ask("PLAN") == """
      OK stitches=4 trims=4 swaps=2
      NEEDLE 1 gold
      STITCH 1 1 0
      TRIM
      SWAP needle=2 remove=- load=navy
      NEEDLE 2 navy
      STITCH 2 2 0
      TRIM
      SWAP needle=2 remove=navy load=rose
      NEEDLE 2 rose
      STITCH 3 3 0
      TRIM
      NEEDLE 1 gold
      STITCH 4 4 0
      TRIM
      END
      """
    expect ask("NEEDLES") == "ERR usage NEEDLES color ..."
  })
}

test "the spool that's kept may be one that only the last of 1,000 blocks needs" {
  stripes = "COLOR navy; STITCH 0 0; COLOR rose; STITCH 0 0;".repeat(499)
  with_server(() => {
    for (last, swap) in [("gold", "needle=2 remove=tan"), ("tan", "needle=1 remove=gold")] {
      set_up("gold tan rose", "{stripes} COLOR navy; STITCH 0 0; COLOR {last}; STITCH 0 0")
      expect ask("PLAN").starts_with("OK stitches=1000 trims=1000 swaps=1\nSWAP {swap} load=navy\n")
      expect ask("START\nCANCEL") == "OK SWAP {swap} load=navy next=1\nOK"
    }
  })
}

test "a job stops for each swap, until the right color is loaded" {
  with_server(() => {
    set_up("gold navy", three_colors)
    expect ask("SEW") == no_job
    expect ask("START\nSEW 1") == "OK READY next=1\nOK READY next=2"
    expect ask("SEW") == "OK SWAP needle=2 remove=navy load=rose next=3"
    expect ask("LOAD 2 pink\nSEW") == "OK\nOK SWAP needle=2 remove=pink load=rose next=3"
    expect ask("LOAD 3 rose") == "ERR range the needle must be a whole number from 1 to 2"

    // The operator takes the gold off by mistake, so it has to go back on.
    expect ask("LOAD 1 rose\nSEW") == "OK\nOK SWAP needle=1 remove=rose load=gold next=4"
    expect ask("LOAD 1 gold\nSEW\nSEW\nCANCEL\nSTATUS")
      == "OK\nOK DONE\n{no_job}\n{no_job}\nOK DONE"

    // The next napkin begins with the spools that the last one left.
    expect ask("START\nSEW") == "OK READY next=1\nOK SWAP needle=2 remove=pink load=navy next=2"
  })
}

test "colors that differ only in their capitals are different threads" {
  with_server(() => {
    set_up("gold", gold_row)
    expect ask("NEEDLES Gold\nSTART") == "OK\nOK SWAP needle=1 remove=Gold load=gold next=1"
    expect ask("LOAD 1 GOLD\nSEW") == "OK\nOK SWAP needle=1 remove=GOLD load=gold next=1"
    expect ask("LOAD 1 gold\nSEW") == "OK\nOK DONE"
  })
}

test "a color that isn't UTF-8 is refused, and the job goes on" {
  with_server(() => {
    set_up("gold", two_lines)
    expect ask("START\nSEW") == "OK READY next=1\nOK SWAP needle=1 remove=gold load=navy next=12"

    // This is "crème" in Latin-1.
    refused = write_bytes("shop", concat(["LOAD 1 cr", [0xe8], "me\n"]), 1s)
    expect refused.bytes() == "ERR color a color is a printable word of up to 64 bytes\n"
    expect ask("LOAD 1 navy\nSEW") == "OK\nOK DONE"
  })
}
