// README.md's job, from a new file through its keys to its card.
import server/scenarios { becomes_true, run_command, start_command }
import ./main

const card = """
  SHOP CARD: 2 bends, 0 flips, all clear

  Cut 670.6 mm of 10 mm bar. Make every mark on the same face.
  Each mark is where the bar touches the 30 mm post before its pull.
  The marks suit only the ends that this card has you hold.

  Mark  From end A  Turns (reading from A, marks up)
     1    111.4 mm  90° left
     2    583.1 mm  45° right

  Keep the held end left of the post, and pull the free end counterclockwise.
  FLIP turns the other face up. Swapping ends turns the bar flat on the bench.

  Step  First        Hold   Marks  At post  Pull
     1  lay the bar  end B  down   mark 1    90°
     2  swap ends    end A  down   mark 2    45°
  """

test "the README's bracket is typed in, mended and printed as it's shown there" with scenarios {
  scenarios.run(main.main, autostart: false, () => {
    process = start_command("bracket.json", has_terminal: true)
    expect becomes_true(1s, () => process.terminal_output().contains("quit"))
    for keys in ["\r100\r\r", "a\r\r500\r", "a45\rr\r80\r", "2o30\r", "w\r300\r\r"] {
      process.type_text(keys)
    }

    expect becomes_true(1s, () => run_command("bracket.json --card").stdout.contains("1 BLOCKED"))
    process.type_text("3s")
    expect becomes_true(1s, () => process.terminal_output().contains("Suggested"))
    process.type_text("\rq")
    expect process.wait_for_exit(1s) == 0 and process.stdout().contains(card)
    expect run_command("bracket.json --card").stdout == "{card}\n"
  })
}
