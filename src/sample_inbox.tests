// A small mailbox for the tests that run the real main, and the lines that a search prints for it.
import ./scene { files_named, Setup }

pub const lunch = """
  From ann@a.org Tue Mar  5 10:00:00 2024
  From: Ann Lee <ann@a.org>
  To: bob@b.org
  Date: Tue, 5 Mar 2024 11:30:00 +0200
  Subject: Lunch plans

  Shall we try the red fox?
  >From noon on, I'm free.


  """

pub const reply = """
  From bob@b.org Wed Mar  6 08:00:00 2024
  From: bob@b.org
  To: Ann Lee <ann@a.org>
  Subject: Re: Lunch plans

  The fox is red, but fine.


  """

pub const invoice = """
  From shop@c.org Thu Mar  7 09:00:00 2024
  From: =?utf-8?Q?Caf=C3=A9?= <shop@c.org>
  Subject: Invoice
  Content-Transfer-Encoding: base64

  VHdvIHNvdXBzLCBwYWlkLg==


  """

pub const inbox = lunch + reply + invoice

pub const inbox_and_old = Setup { mailboxes: [("inbox", inbox), ("old", reply)] }

pub const lunch_line = "inbox\t1\t2024-03-05 09:30\tAnn Lee <ann@a.org>\tLunch plans\n"
pub const reply_line = "inbox\t2\t2024-03-06 08:00\tbob@b.org\tRe: Lunch plans\n"
pub const invoice_line = "inbox\t3\t2024-03-07 09:00\tCafé <shop@c.org>\tInvoice\n"

pub fn index_files() -> List<Text> { files_named("inbox.index/") }
