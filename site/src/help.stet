// What the page takes for granted, in the crew's words.

pub view Help() {
  <details>
    <summary>"How it's worked out"</summary>
    <p>
      "The page looks for one blockage. It takes that to back up everything that drains through it, "
      "and nothing else. So only tick a cover as running freely if the water is really getting away."
    </p>
    <p>
      "Reach is measured along the pipes, with the flow or against it, and round any junction. "
      "It starts at the bottom of the shaft, so leave out the hose that it takes to get down there."
    </p>
    <p>
      "A jet that met nothing rules out the suspect metres within its length. So only record it "
      "once you've jetted each way that the suspects lie."
    </p>
    <p>
      "In the shortlist, “Reaches” is how much suspect pipe the hose gets into, counting both ways, "
      "and “Away” is how far it has to go before it gets to any."
    </p>
  </details>
}
