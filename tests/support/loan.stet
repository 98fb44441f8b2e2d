// The loan that README.md and the demo use.

pub const loan: Str = embed "../../demo/loan.rules"
pub const loan_facts = "fee=24.50,limit=2000,tier=gold"

// The same rules without their messages.
pub const plain_loan: Text = loan.lines().map(line => line.cut_text("message").0).join("\n")
