// A questionnaire, as the parser hands it on: its names are resolved and its types are checked.

// Something wrong with a script, or with a file of answers.
pub data Mistake { line: Int, message: Text }

pub type Kind = number(low: Int, high: Int) | yes_no | one_of(List<Text>) | text

pub data Question { name: Text, kind: Kind, line: Int }

// A position in a script's questions.
pub type QuestionId = Size

pub type Action = ask(question: QuestionId, prompt: Text)

pub data Statement { line: Int, action: Action }

pub data Script { questions: List<Question>, statements: List<Statement> }
