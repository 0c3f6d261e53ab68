test "a held key goes on moving the ruler, but scores only once" {
  var listener = shortcuts.Listener()
  expect command_for(edit listener, KeyEvent { key: "a", repeat: true })
    == Command.by_ruler(:nudge(:bow(1)))
  expect command_for(edit listener, KeyEvent { key: "s" }) == Command.by_ruler(:score)
  expect command_for(edit listener, KeyEvent { key: "s", repeat: true }) is none
}
