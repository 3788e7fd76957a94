// A mistake in the counts or the rules. The command prints its message, and exits with 1.
pub data Invalid { message: Text }
