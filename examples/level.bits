// The old console.
platform kestrel {
  byte_order = big;
  bit_order = high_first;
  word_bits = 16;
  straddle = yes;
  max_align = 2;
}

// The new one.
platform heron {
  byte_order = little;
  bit_order = low_first;
  word_bits = declared;
  straddle = no;
  max_align = 4;
}

struct Enemy {
  unsigned kind : 5;
  unsigned awake : 1;
  signed x : 12;
  signed y : 12;
  signed mood : 4 on heron signed : 7;
  u32 gold on heron u16;
};
