// The one task that owns the books. Other tasks reach them only through its mailbox.
import server/mailbox
import ./books { Books }
import ./ledger { Receipt }
import ./report { Layout }
import ./transition { Transition, VcpuId }

pub type Request = record(vcpu: VcpuId, transition: Transition) | report(Layout)
pub type Reply = receipt(Receipt) | report(Text)

pub shared port Accountant = mailbox.Mailbox<Request, Reply>

// Handles requests in order of arrival, until the task is canceled.
pub fn serve(edit books: Books) {
  // The books end up with what they had and what was handled, and nothing else.
  claim every vcpu: VcpuId {
    every transition: Transition {
      books.has(vcpu, transition)
        == ((old books).has(vcpu, transition)
          or any handle(_, request) returned _ { request == :record(vcpu, transition) })
    }
  }

  mailbox.serve(Accountant, request => handle(edit books, request))
}

pub fn handle(edit books: Books, request: Request) -> Reply {
  claim match request {
    :record(vcpu, transition) =>
      result is :receipt(receipt) and is_recorded(books, old books, vcpu, transition, receipt)
    :report(layout) => identical(books, old books)
      and result is :report(text)
      and text == report.render(books, layout)
  }

  match request {
    :record(vcpu, transition) => :receipt(books.record(vcpu, transition))
    :report(layout) => :report(report.render(books, layout))
  }
}

// The books gain the transition and lose nothing. Only one that's next in order changes an account,
// and then only its own vCPU's.
spec fn is_recorded(
  books: Books,
  before: Books,
  vcpu: VcpuId,
  transition: Transition,
  receipt: Receipt,
) -> Bool {
  books.has_gained(before, vcpu, transition)
    and receipt == before.ledger_of(vcpu).receipt_for(transition)
    and every other: VcpuId {
      (other == vcpu and receipt == :entered)
        or identical(books.ledger_of(other).account, before.ledger_of(other).account)
    }
}

// These calls fail only if the caller is canceled or the accountant has stopped.
pub fn record(vcpu: VcpuId, transition: Transition) -> Receipt {
  claim if succeeds {
    any mailbox.call<Request, Reply>(_, request, _) returned reply {
      request == :record(vcpu, transition) and reply == :receipt(result)
    }
  }

  :receipt(receipt) =
    mailbox.call(Accountant, :record(vcpu, transition)) else panic("a transition gets a receipt")
  receipt
}

pub fn report_so_far(layout: Layout) -> Text {
  :report(text) = mailbox.call(Accountant, :report(layout), is_read_only: true)
    else panic("a request for a report gets one")
  text
}
