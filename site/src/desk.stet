// The month that's being worked on, which is saved in the browser.
import storage
import ./example { example_month }
import ./rules/outlook { Outlook }

live store = storage.slot("month", example_month())

pub live month = @store.value
pub live outlook = Outlook.of(@month)
