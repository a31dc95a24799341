// Stops the run. main prints the message, and exits with 2.
pub data Failure { message: Text }
