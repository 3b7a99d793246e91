/* The writer that the command replaces. It's kept, faults and all, to compare against. */
#include <stdlib.h>
#include <string.h>
#include "phrasefile.h"

#define MAX_CODES 24
#define MAX_WORD 63

static const char *const digit_names[] = {"zero", "one", "two",   "three", "four",
                                          "five", "six", "seven", "eight", "nine"};

typedef struct {
  uint64_t barcode;
  size_t count;
  uint16_t codes[MAX_CODES];
} announcement;

typedef struct {
  pf_clip *by_text;
  size_t count;
} dictionary;

static int compare_texts(const void *a, const void *b) {
  return strcmp(((const pf_clip *)a)->text, ((const pf_clip *)b)->text);
}

static int compare_barcodes(const void *a, const void *b) {
  uint64_t first = ((const announcement *)a)->barcode, second = ((const announcement *)b)->barcode;
  return (first > second) - (first < second);
}

static int is_letter(unsigned char c) {
  return (c >= 'a' && c <= 'z') || (c >= 'A' && c <= 'Z') || c >= 0x80;
}

static void say_word(announcement *out, const dictionary *words, const char *word) {
  pf_clip key = {0, word};
  const pf_clip *clip = bsearch(&key, words->by_text, words->count, sizeof key, compare_texts);
  if (clip && out->count < MAX_CODES) out->codes[out->count++] = clip->number;
}

static void say_text(announcement *out, const dictionary *words, const char *text) {
  while (*text) {
    if (is_letter(*text)) {
      char word[MAX_WORD + 1];
      size_t size = 0;
      for (; is_letter(*text) || *text == '\''; text++) {
        if (*text == '\'' || size == MAX_WORD) continue;
        word[size++] = *text >= 'A' && *text <= 'Z' ? *text - 'A' + 'a' : *text;
      }
      word[size] = '\0';
      say_word(out, words, word);
    } else {
      if (*text >= '0' && *text <= '9') say_word(out, words, digit_names[*text - '0']);
      text++;
    }
  }
}

static uint8_t *put(uint8_t *at, uint64_t value, int size) {
  for (int i = 0; i < size; i++) *at++ = (uint8_t)(value >> 8 * i);
  return at;
}

static const char *pack(const announcement *all, size_t count, uint8_t **file, size_t *file_size) {
  size_t code_count = 0;
  for (size_t i = 0; i < count; i++) {
    if (i > 0 && all[i].barcode == all[i - 1].barcode) return "a barcode is listed twice";
    code_count += all[i].count;
  }
  if (count > UINT32_MAX || code_count > UINT32_MAX) return "too many products";

  size_t size = PF_HEADER_SIZE + count * PF_ENTRY_SIZE + code_count * 2;
  uint8_t *start = malloc(size + PF_CHECKSUM_SIZE);
  if (!start) return "out of memory";

  memcpy(start, "TSPF", 4);
  uint8_t *at = put(start + 4, count, 4);
  size_t first = 0;
  for (size_t i = 0; i < count; i++) {
    at = put(at, all[i].barcode, 8);
    at = put(at, first, 4);
    at = put(at, all[i].count, 4);
    first += all[i].count;
  }
  for (size_t i = 0; i < count; i++) {
    for (size_t j = 0; j < all[i].count; j++) at = put(at, all[i].codes[j], 2);
  }
  put(at, pf_crc32(start, size), PF_CHECKSUM_SIZE);

  *file = start;
  *file_size = size + PF_CHECKSUM_SIZE;
  return NULL;
}

const char *pf_write(const pf_product *products, size_t product_count, const pf_clip *clips,
                     size_t clip_count, uint8_t **file, size_t *file_size) {
  const char *problem = "out of memory";
  dictionary words = {calloc(clip_count + 1, sizeof(pf_clip)), clip_count};
  announcement *all = calloc(product_count + 1, sizeof *all);
  if (words.by_text && all) {
    for (size_t i = 0; i < clip_count; i++) words.by_text[i] = clips[i];
    qsort(words.by_text, clip_count, sizeof(pf_clip), compare_texts);

    for (size_t i = 0; i < product_count; i++) {
      all[i].barcode = products[i].barcode;
      say_text(&all[i], &words, products[i].brand);
      say_text(&all[i], &words, products[i].name);
      say_text(&all[i], &words, products[i].quantity);
      say_text(&all[i], &words, products[i].warning);
    }
    qsort(all, product_count, sizeof *all, compare_barcodes);
    problem = pack(all, product_count, file, file_size);
  }

  free(all);
  free(words.by_text);
  return problem;
}
