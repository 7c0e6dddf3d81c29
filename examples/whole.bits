// The old console.
platform kestrel {
  byte_order = big;
  bit_order = high_first;
  word_bits = 16;
  straddle = yes;
  max_align = 2;
}

// The new one.
platform heron {
  byte_order = little;
  bit_order = low_first;
  word_bits = declared;
  straddle = no;
  max_align = 4;
}

struct Header {
  u8 tag[2];
  s8 width;
  s8 height;
  u8 enemy_count;
};

struct Tile {
  u16 image : 10;
  u16 palette : 3;
};

struct Enemy {
  unsigned kind : 5;
  signed x : 11;
  u32 gold on heron u16;
};

struct Door {
  u8 key;
  s8 lock on heron s8 : 4;
};

file Level {
  Header head;
  Tile tiles[head.width * head.height];
  Enemy enemies[head.enemy_count] aligned;
  Door doors[];
};
