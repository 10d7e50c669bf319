// The one task that owns the books. Other tasks reach them only through its mailbox.
import server/mailbox
import ./books { Books }
import ./ledger { Receipt }
import ./transition { Transition, VcpuId }

pub data Request { vcpu: VcpuId, transition: Transition }

pub shared port Accountant = mailbox.Mailbox<Request, Receipt>

// Handles requests in order of arrival, until the task is canceled.
pub fn serve(edit books: Books) {
  mailbox.serve(Accountant, request => handle(edit books, request))
}

pub fn handle(edit books: Books, request: Request) -> Receipt {
  books.record(request.vcpu, request.transition)
}

// Fails only if the caller is canceled or the accountant has stopped.
pub fn record(vcpu: VcpuId, transition: Transition) -> Receipt {
  mailbox.call(Accountant, Request { vcpu, transition })
}
