stet 55 sha384:26ddffcae810c9e652173bd82c143449b901fbec22662ef3d37be99e9c436ea6b13803723d2f2c6d0cbd96cded67af8a

// All that this program may access. If its code needs more, stet check says what to add.
limits src/main.stet
  may read $1
  only src/main may use files
  nobody may use Clock.now
  // Nothing else sees a supplier's delay or outcome ahead.
  only src/playback may use src/playback.Replies.next_reply
  only src/main, src/scenario may use src/playback.stet
  // Other timers fire late by a share of their length, which adds up along a slot.
  only src/waits may use Timer
  nobody may use tasks.sleep, tasks.limit_waits, tasks.within
