// A command that can't be done, with the reason in the analyst's words.
pub data Refusal { message: Text }

Refusal is Shown {
  fn text(self) -> Text { @message }
}
