// What can be typed. The comments on the commands and options are what --help prints.
import cli
import printf
import ./dates
import ./listing { Limit }
import ./store

// Searches mbox files, through an index that it keeps beside each one.
pub type Command =
  // build each mailbox's index, or bring it up to date
  | index(mailboxes: Mailboxes)
  // list the messages that match, as in 'from:ann "red fox" not (lunch or tea)'
  | search(query: Text, mailboxes: Mailboxes, Search)
  // print a message, by its number in a search
  | show(mailbox: cli.File, number: Int, Show)

pub data Search {
  sort: listing.Order?,  // give one list across all the mailboxes, by date
  limit: Limit?,         // print only the first N lines
  count: dates.Unit?,    // in place of results, print the number of matches in each period
  save: cli.File?,       // also save the listed messages in FILE, as an mbox
  replace: Bool,         // let --save replace a FILE that's there already
}
  where count is none or (sort is none and limit is none),
    "--count can't go with --sort or --limit",
    count is none or save is none, "--count can't go with --save",
    save is not none or not replace, "--replace needs --save"

pub data Show {
  raw: Bool,  // print its exact bytes, from the separator line on
}

pub Command is cli.Cli

pub Search is cli.Cli {
  sort as "--sort", limit as "--limit N", count as "--count", save as "--save FILE"
}

pub Show is cli.Cli

pub type Mailboxes = List<cli.File> where it.size > 0

// A pattern such as mail/* names the indexes as well as their mailboxes.
pub fn without_indexes(named: Mailboxes) -> List<cli.File> {
  indexes = Set.of(named.map(mailbox => "{mailbox.text()}{store.folder_suffix}"))
  named.filter(mailbox => not indexes.has(mailbox.text()))
}

pub fn name_of(mailbox: cli.File) -> Text { printf.replace_control_chars(mailbox.text()) }
