// The C side of legacy.stet, which passes its calls on to the older code.
// files: legacy
// cc: -Ilegacy legacy/crc32.c legacy/reader.c legacy/writer.c
#include <stdlib.h>
#include <string.h>
#include "phrasefile.h"
#include "stet.h"

static StetOutcome refuse(const char *reason) {
  return fail_with_Refused((Refused){.reason = stet_string(reason)});
}

// The older code would stop reading at a zero byte.
static bool has_zero(Text text) { return strlen(text.data) != text.size; }

// Returns NULL if a text has a zero byte.
static pf_clip *convert_clips(ClipList clips) {
  pf_clip *converted = stet_allocate((clips.size + 1) * sizeof *converted);
  for (size_t i = 0; i < clips.size; i++) {
    if (has_zero(clips.data[i].text)) return NULL;
    converted[i] = (pf_clip){clips.data[i].number, clips.data[i].text.data};
  }
  return converted;
}

// Returns NULL if a text has a zero byte.
static pf_product *convert_products(ProductList products) {
  pf_product *converted = stet_allocate((products.size + 1) * sizeof *converted);
  for (size_t i = 0; i < products.size; i++) {
    Product p = products.data[i];
    if (has_zero(p.brand) || has_zero(p.name) || has_zero(p.quantity) || has_zero(p.warning)) return NULL;
    converted[i] = (pf_product){p.barcode, p.brand.data, p.name.data, p.quantity.data, p.warning.data};
  }
  return converted;
}

static StetOutcome legacy_write_file(ProductList products, ClipList clips, StetOutcome ok(Bytes result)) {
  pf_product *old_products = convert_products(products);
  pf_clip *old_clips = convert_clips(clips);
  if (!old_products || !old_clips) return refuse("a text has a zero byte");

  uint8_t *file;
  size_t size;
  const char *problem = pf_write(old_products, products.size, old_clips, clips.size, &file, &size);
  if (problem) return refuse(problem);

  Bytes result = stet_bytes(file, size);
  free(file);
  return ok(result);
}

static void collect(void *transcripts, uint64_t barcode, const char *text) {
  stet_push((TranscriptList *)transcripts, (Transcript){.barcode = barcode, .text = stet_string(text)});
}

static StetOutcome legacy_read_file(Bytes file, ClipList clips, StetOutcome ok(TranscriptList result)) {
  pf_clip *old_clips = convert_clips(clips);
  if (!old_clips) return refuse("a text has a zero byte");

  TranscriptList transcripts = {0};
  const char *problem = pf_read(file.data, file.size, old_clips, clips.size, collect, &transcripts);
  return problem ? refuse(problem) : ok(transcripts);
}
