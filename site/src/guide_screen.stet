// Explains the figures, for someone who is seeing them for the first time.
import ./layout { Shell }

view GuideScreen() at "/guide" in Shell {
  <title>"How it works"</title>
  <hgroup>
    <h1>"How it works"</h1>
    <p>
      "The river authority can reclaim the part of a permit that goes unused for five years running."
    </p>
  </hgroup>
  <div class="columns guide">
    <div class="card stack">
      <h2><i class="key safe"></i>"Safe"</h2>
      <p>
        "Your highest use in the last five counted years, or this year's if that's higher. Until five counted years have ended, the whole permit is safe."
      </p>
    </div>
    <div class="card stack">
      <h2><i class="key at-risk"></i>"At risk"</h2>
      <p>
        "The part that's safe today, but will be lapsing when this year ends unless you use it. That's because the oldest of the five years then drops out."
      </p>
    </div>
    <div class="card stack">
      <h2><i class="key lapsing"></i>"Lapsing"</h2>
      <p>
        "Whatever isn't safe. It can be reclaimed, but until it is, you can save it by using it and reporting that. Safe and lapsing always add up to the permit."
      </p>
    </div>
  </div>
  <div class="stack guide-text">
    <h2>"Which years count?"</h2>
    <p>
      "Every calendar year that has ended, unless an officer has excused it for drought or approved conservation. An excused year is skipped, along with whatever you used in it, so the five reach one year further back. You can ask for a year to be excused on your permit's screen."
    </p>
    <h2>"What if I didn't report a year?"</h2>
    <p>
      "It counts as no use until you do, or an officer enters a finding. You can report late or correct a figure at any time, and the permit's history keeps what it was before."
    </p>
    <h2>"What's a finding?"</h2>
    <p>
      "An officer's record of how much was used in a year that has ended, such as from your meter. It counts in place of your report, and comes with their reason. You can still change the report, but that moves no figure unless the finding is withdrawn."
    </p>
    <h2>"How is water reclaimed?"</h2>
    <p>
      "An officer first serves a notice, which is emailed to you. It names the most that can be taken, and gives you at least 60 days to answer, report your use or ask for a year to be excused. After its last day an officer can take what's still lapsing, up to that amount, once any request that you made in time has been decided. Later reports and excuses give nothing back, but an officer can reverse a reclaim, as after an appeal."
    </p>
    <h2>"When can a notice take nothing?"</h2>
    <p>
      "While any year from its serving up to this one is excused, since use in such a year doesn't count. And once more than 365 days have passed since its last day. No notice is served while this year is excused."
    </p>
    <h2>"What if the permit changes hands?"</h2>
    <p>
      "An open notice goes with it. The new holder is emailed, gives their own answer, and gets the notice's whole time from that day. Both of those limits then go by that day and the new last day."
    </p>
    <h2>"Why do I have to use the whole permit to keep it?"</h2>
    <p>
      "Use doesn't add up from one year to the next, and only your highest year matters. One year of full use in every five keeps it all."
    </p>
  </div>
}
