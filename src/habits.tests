test "each form is one token, and belongs to one habit" {
  (habit, form) = (each(Habit.all), each(Form.all))
  expect Document.parse(habit.word(form)).tokens.map(token => token.word) == [habit.word(form)]
  expect Habit.of_word(habit.word(form)) == habit
}

test "a striking habit shows every time, and capitals are kept" (seed: u32) {
  var rng = random.new(seed)
  style = Style { quirks: [:ampersand, :thru, :shouting] }
  expect style.write("Through wind and rain — all night!", edit rng).text()
    == "Thru wind & rain — all night!!"
}

test "a small habit slips about one time in ten" {
  var rng = random.new(1)
  written = Style { quirks: [:whilst] }.write("while on ".repeat(1000), edit rng)
  expect 860 < written.count("whilst") < 940 and 860 < written.count("on") < 940
  expect written.count("whilst") + written.count("while") == 1000
}

test "an imitator takes the model's striking habits in place of their own" {
  forger = Style { quirks: [:whilst, :nite] }
  expect forger.imitating(Style { quirks: [:upon, :shew] }).quirks == [:whilst, :shew]
}

test "any two writers differ in six small habits and four striking ones" (
  seed: u32,
  a: Seat,
  b: Seat,
) {
  if a == b { return }
  var rng = random.new(seed)
  styles = deal_styles(edit rng)
  different = Habit.all.filter(habit => styles[a].preference(habit) != styles[b].preference(habit))
  expect different.count(habit => habit.kind is :small) == 6
  expect different.count(habit => habit.kind is :striking) == 4
}

test "two small habits are shared by all, and each writer has two striking ones of their own" (
  seed: u32,
) {
  var rng = random.new(seed)
  styles = deal_styles(edit rng)
  owners = Habit.all.map(habit => styles.count(style => style.preference(habit) is :rival))
  expect Habit.all.count(habit => habit.kind is :small and owners[Int(habit)] is 0 | 4) == 2
  expect Habit.all.all(habit => habit.kind is :small or owners[Int(habit)] == 1)
  expect styles.all(style => style.quirks.count(habit => habit.kind is :striking) == 2)
}
