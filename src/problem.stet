// Something in the file that the user should hear about, as a warning or as why it's refused.
pub data Problem { line: Int, message: Text }
