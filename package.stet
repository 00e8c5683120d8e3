stet 55 sha384:26ddffcae810c9e652173bd82c143449b901fbec22662ef3d37be99e9c436ea6b13803723d2f2c6d0cbd96cded67af8a

// All that this program may access. If its code needs more, stet check says what to add.
limits src/main.stet
  may run nothing

  // The book's lock is beside it, wherever --book says, and no narrower line can name that.
  may edit anything
  only src/book_file, test/large_book may use files

  // A Case knows who wrote each note. App hands it straight to a Hearing, which keeps that private.
  only src/app, src/old_books may use src/casefile.Case.new

  // Upgrading an older book composes its cases too, so no page may ask for that.
  only src/main may use src/old_books.stet

  // Adding up the clues gives the right verdict away, so the only page that does it is the tally.
  only src/casefile, src/hearing, src/tally may use src/evidence.Evidence.finding
  only src/tally may use src/evidence.Evidence.points, src/evidence.Evidence.lead
  only src/tally, src/count_table may use src/evidence.Clue.fits
  only src/tally may use src/count_table.marked_row

  // So does judging a made-up Note, or giving a trial verdict on a copy of the case.
  only src/hearing, src/tally may use src/hearing.judge
  only src/app may use src/hearing.Hearing.give
  only src/page_pane may use src/tally.page
  only src/prompts may use src/app.App.give
  only src/case_screen may use src/prompts.show

  // A slip tells a writer's real habit, which waits for the summary.
  only src/summary may use src/cast.Cast.slips
