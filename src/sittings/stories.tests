// Sittings whose stories are in other scripts.
import server/scenarios
import ./pages { zed, zed_page }
import ./sitting { Sitting }

test "a Russian story fills its lines, and is exported on one" with scenarios {
  files: List<(Text, Text)> = [
    ("ru.txt", "title: Пирог\nstory:{" Мельник ждёт пирог, а брод глубок.".repeat(6)}\n{zed}\n"),
  ]
  Sitting { arguments: "--load ru.txt", files }.play("""
    == Loaded: Пирог ==
    Мельник ждёт пирог, а брод глубок. Мельник ждёт пирог, а брод глубок. Мельник
    ждёт пирог, а брод глубок. Мельник ждёт пирог, а брод глубок. Мельник ждёт
    пирог, а брод глубок. Мельник ждёт пирог, а брод глубок.
    {zed_page}

    > export
    title: Пирог
    story:{" Мельник ждёт пирог, а брод глубок.".repeat(6)}
    {zed}
    """)
}

test "a wide character takes two columns, and an accent none" with scenarios {
  files: List<(Text, Text)> = [
    (
      "zh.txt",
      "title: 派\nstory:{" 磨坊主在等他的派，".repeat(5)} {"而河水很深。".repeat(8)} 好。\n{zed}\n",
    ),
    (
      "fr.txt",
      "title: Thé\nstory: {"cafe\u{301} ".repeat(15)}thé x{" été".repeat(19)} où est\n{zed}\n",
    ),
  ]
  Sitting { arguments: "--load zh.txt", files }.play("""
    == Loaded: 派 ==
    磨坊主在等他的派， 磨坊主在等他的派， 磨坊主在等他的派， 磨坊主在等他的派，
    磨坊主在等他的派，
    {"而河水很深。".repeat(8)}
    好。
    {zed_page}

    > load fr.txt
    == Loaded: Thé ==
    {"cafe\u{301} ".repeat(15)}thé
    x{" été".repeat(19)}
    où est
    {zed_page}
    """)
}
