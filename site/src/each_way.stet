// "Met nothing" rules out the suspects in every direction, so the crew has to have jetted them all.
import ./answer
import ./paid_out
import ./reach
import ./town { network }

pub view EachWay(cover: Size) {
  length = paid_out.length_from(cover) else return

  if not reach.is_one_pass(network, reach.stretches(network, cover, answer.suspects, length)) {
    <p class="each-way">"The suspects lie both ways. Jet each way first."</p>
  }
}
