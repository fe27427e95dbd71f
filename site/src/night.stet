// What's played on one screen, whether it comes from the season, a date or a link.
import ./puzzle { Puzzle }

// A puzzle, with the words that go round it. The afterword is shown with the darkest answer.
pub data Night { name: Text, clue: Text, afterword: Text, puzzle: Puzzle }
