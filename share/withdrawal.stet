import time

// What a marketer accepts by publishing anyway: that this feature is to be withdrawn on this date.
pub data Withdrawal { feature_id: Text, date: time.Date }

// The code of the refusal that tells the page to show the withdrawals, and ask.
pub const unaccepted = "unaccepted_withdrawals"
